# Each line has a class, a subject, a teacher, a room, and the periods in which they meet.
# A star pins that lesson. A mixed class's lessons in one period are a block of electives.

y7a   english    joyce     room_2      Mon3 Tue4 Thu1 Fri4
y7a   maths      abara     room_3      Tue1 Wed1 Thu2 Fri5
y7a   biology    moss      lab_2       Fri1
y7a   chemistry  okafor    lab_1       Thu5
y7a   physics    iqbal     lab_1       Wed3
y7a   french     dubois    room_5      Tue5 Wed4 Fri3
y7a   history    haddad    room_6      Tue3 Fri2
y7a   geography  gill      room_7      Mon4 Thu3
y7a   pe         evans     pool        Mon1*
y7a   pe         evans     gym         Wed5
y7a   art        kowalski  art_room    Mon2 Wed2
y7a   music      bell      music_room  Tue2
y7a   drama      price     hall        Thu4
y7a   computing  nakamura  it_suite    Mon5

y7b   english    fraser    room_1      Mon1 Tue4 Thu2 Fri3
y7b   maths      chen      room_4      Mon5 Tue2 Wed2 Fri5
y7b   biology    moss      lab_2       Thu3
y7b   chemistry  okafor    lab_1       Fri4
y7b   physics    iqbal     lab_2       Mon3
y7b   french     laurent   room_7      Tue5 Wed5 Fri2
y7b   history    haddad    room_6      Wed3 Fri1
y7b   geography  gill      room_7      Tue3 Thu5
y7b   pe         evans     pool        Mon4*
y7b   pe         evans     gym         Wed1
y7b   art        kowalski  art_room    Wed4 Thu4
y7b   music      bell      music_room  Mon2
y7b   drama      price     hall        Tue1
y7b   computing  nakamura  it_suite    Thu1

y8a   english    fraser    room_1      Tue5 Wed4 Thu1 Fri2
y8a   maths      abara     room_3      Mon5 Wed5 Thu3 Fri4
y8a   biology    moss      lab_2       Tue4
y8a   chemistry  okafor    lab_1       Tue3
y8a   physics    iqbal     lab_2       Tue2
y8a   french     laurent   room_7      Tue1
y8a   french     laurent   room_2      Fri5
y8a   french     laurent   room_1      Wed1
y8a   history    haddad    room_6      Mon3 Thu2
y8a   geography  gill      room_7      Mon2 Thu4
y8a   pe         evans     pool        Thu5*
y8a   pe         evans     gym         Fri1
y8a   art        kowalski  art_room    Wed3 Fri3
y8a   music      bell      music_room  Mon1
y8a   drama      price     hall        Wed2
y8a   computing  nakamura  it_suite    Mon4

y8b   english    joyce     room_2      Mon2 Tue5 Wed1 Thu3
y8b   maths      chen      room_4      Mon3 Tue4 Thu5 Fri2
y8b   biology    moss      lab_2       Mon4
y8b   chemistry  okafor    lab_1       Fri3
y8b   physics    iqbal     lab_2       Fri4
y8b   french     dubois    room_5      Mon1 Tue3 Thu4
y8b   history    haddad    room_6      Wed5 Thu1
y8b   geography  gill      room_7      Wed2 Fri1
y8b   pe         evans     gym         Wed3
y8b   pe         evans     pool        Mon5*
y8b   art        kowalski  art_room    Tue2 Fri5
y8b   music      bell      music_room  Tue1
y8b   drama      price     hall        Wed4
y8b   computing  nakamura  it_suite    Thu2

y9a   english    joyce     room_2      Mon4 Wed4 Thu2 Fri1
y9a   maths      abara     room_3      Mon1 Tue4 Thu4 Fri3
y9a   biology    moss      lab_2       Wed5
y9a   chemistry  okafor    lab_1       Mon3 Wed2
y9a   physics    iqbal     lab_2       Tue3
y9a   french     dubois    room_5      Wed1 Thu3 Fri5
y9a   history    haddad    room_6      Tue1 Fri4
y9a   geography  gill      room_7      Mon5 Wed3
y9a   pe         evans     gym         Tue2 Thu1
y9a   art        kowalski  art_room    Tue5
y9a   music      bell      music_room  Thu5
y9a   drama      price     hall        Fri2
y9a   computing  nakamura  it_suite    Mon2

y9b   english    fraser    room_1      Mon4 Tue2 Wed2 Thu3
y9b   maths      chen      room_4      Tue5 Wed1 Thu1 Fri1
y9b   biology    moss      lab_2       Wed4
y9b   chemistry  okafor    lab_1       Mon2 Thu4
y9b   physics    iqbal     lab_2       Fri2
y9b   french     dubois    room_5      Mon5 Wed3 Fri4
y9b   history    haddad    room_6      Tue4 Thu5
y9b   geography  gill      room_7      Mon3 Thu2
y9b   pe         evans     gym         Tue3 Fri3
y9b   art        kowalski  art_room    Mon1
y9b   music      bell      music_room  Fri5
y9b   drama      price     hall        Wed5
y9b   computing  nakamura  it_suite    Tue1

y10a  english    fraser    room_1      Mon3 Tue3 Wed5 Thu4
y10a  maths      abara     room_3      Mon4 Wed3 Thu1 Fri2
y10a  biology    moss      lab_2       Wed2 Thu5
y10a  chemistry  okafor    lab_1       Tue2 Fri5
y10a  physics    iqbal     lab_2       Wed1
y10a  physics    iqbal     lab_1       Mon5
y10a  french     dubois    room_5      Mon2 Tue1 Fri1
y10a  pe         evans     gym         Tue5 Thu2

y10b  english    joyce     room_2      Tue3 Wed5 Thu5 Fri2
y10b  maths      chen      room_4      Mon4 Tue1 Wed3 Thu2
y10b  biology    moss      lab_2       Mon5 Fri5
y10b  chemistry  okafor    lab_1       Tue5 Wed1
y10b  physics    iqbal     lab_2       Mon2 Thu1
y10b  french     laurent   room_3      Fri1
y10b  french     laurent   room_6      Wed2
y10b  french     laurent   room_5      Tue2
y10b  pe         evans     gym         Mon3 Thu4

y10   history    haddad    room_6      Mon1 Wed4 Fri3
y10   geography  gill      room_7      Mon1 Wed4 Fri3
y10   computing  nakamura  it_suite    Mon1 Wed4 Fri3
y10   art        kowalski  art_room    Tue4 Thu3 Fri4
y10   music      bell      music_room  Tue4 Thu3 Fri4
y10   drama      price     hall        Tue4 Thu3 Fri4

y11a  english    joyce     room_2      Mon5* Tue1 Wed2 Thu4
y11a  maths      abara     room_3      Mon3* Tue5 Wed4 Thu5
y11a  biology    moss      lab_2       Wed3 Fri3
y11a  chemistry  okafor    lab_1       Thu1 Fri2
y11a  physics    iqbal     lab_2       Mon1
y11a  physics    iqbal     lab_1       Thu3
y11a  french     dubois    room_5      Mon4 Tue4 Wed5
y11a  pe         evans     gym         Mon2 Fri4

y11b  english    fraser    room_1      Mon5* Wed3 Thu5 Fri4
y11b  maths      chen      room_4      Mon2* Wed4 Thu3 Fri3
y11b  biology    moss      lab_2       Tue5 Thu4
y11b  chemistry  okafor    lab_1       Mon1 Wed5
y11b  physics    iqbal     lab_2       Tue1
y11b  physics    iqbal     lab_1       Mon4
y11b  french     dubois    room_5      Mon3 Thu1 Fri2
y11b  pe         evans     gym         Tue4 Wed2

y11   history    haddad    room_6      Tue2 Wed1 Fri5
y11   geography  gill      room_7      Tue2 Wed1 Fri5
y11   computing  nakamura  it_suite    Tue2 Wed1 Fri5
y11   art        kowalski  art_room    Tue3 Thu2 Fri1
y11   music      bell      music_room  Tue3 Thu2 Fri1
y11   drama      price     hall        Tue3 Thu2 Fri1
