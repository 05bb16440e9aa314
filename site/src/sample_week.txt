# Each line has a class, a subject, a teacher, a room, and the periods in which they meet.
# A star pins that lesson. A mixed class's lessons in one period are a block of electives.

y7a   english    joyce     room_2      mon3 tue4 thu1 fri4
y7a   maths      abara     room_3      tue1 wed1 thu2 fri5
y7a   biology    moss      lab_2       fri1
y7a   chemistry  okafor    lab_1       thu5
y7a   physics    iqbal     lab_1       wed3
y7a   french     dubois    room_5      tue5 wed4 fri3
y7a   history    haddad    room_6      tue3 fri2
y7a   geography  gill      room_7      mon4 thu3
y7a   pe         evans     pool        mon1*
y7a   pe         evans     gym         wed5
y7a   art        kowalski  art_room    mon2 wed2
y7a   music      bell      music_room  tue2
y7a   drama      price     hall        thu4
y7a   computing  nakamura  it_suite    mon5

y7b   english    fraser    room_1      mon1 tue4 thu2 fri3
y7b   maths      chen      room_4      mon5 tue2 wed2 fri5
y7b   biology    moss      lab_2       thu3
y7b   chemistry  okafor    lab_1       fri4
y7b   physics    iqbal     lab_2       mon3
y7b   french     laurent   room_7      tue5 wed5 fri2
y7b   history    haddad    room_6      wed3 fri1
y7b   geography  gill      room_7      tue3 thu5
y7b   pe         evans     pool        mon4*
y7b   pe         evans     gym         wed1
y7b   art        kowalski  art_room    wed4 thu4
y7b   music      bell      music_room  mon2
y7b   drama      price     hall        tue1
y7b   computing  nakamura  it_suite    thu1

y8a   english    fraser    room_1      tue5 wed4 thu1 fri2
y8a   maths      abara     room_3      mon5 wed5 thu3 fri4
y8a   biology    moss      lab_2       tue4
y8a   chemistry  okafor    lab_1       tue3
y8a   physics    iqbal     lab_2       tue2
y8a   french     laurent   room_7      tue1
y8a   french     laurent   room_2      fri5
y8a   french     laurent   room_1      wed1
y8a   history    haddad    room_6      mon3 thu2
y8a   geography  gill      room_7      mon2 thu4
y8a   pe         evans     pool        thu5*
y8a   pe         evans     gym         fri1
y8a   art        kowalski  art_room    wed3 fri3
y8a   music      bell      music_room  mon1
y8a   drama      price     hall        wed2
y8a   computing  nakamura  it_suite    mon4

y8b   english    joyce     room_2      mon2 tue5 wed1 thu3
y8b   maths      chen      room_4      mon3 tue4 thu5 fri2
y8b   biology    moss      lab_2       mon4
y8b   chemistry  okafor    lab_1       fri3
y8b   physics    iqbal     lab_2       fri4
y8b   french     dubois    room_5      mon1 tue3 thu4
y8b   history    haddad    room_6      wed5 thu1
y8b   geography  gill      room_7      wed2 fri1
y8b   pe         evans     gym         wed3
y8b   pe         evans     pool        mon5*
y8b   art        kowalski  art_room    tue2 fri5
y8b   music      bell      music_room  tue1
y8b   drama      price     hall        wed4
y8b   computing  nakamura  it_suite    thu2

y9a   english    joyce     room_2      mon4 wed4 thu2 fri1
y9a   maths      abara     room_3      mon1 tue4 thu4 fri3
y9a   biology    moss      lab_2       wed5
y9a   chemistry  okafor    lab_1       mon3 wed2
y9a   physics    iqbal     lab_2       tue3
y9a   french     dubois    room_5      wed1 thu3 fri5
y9a   history    haddad    room_6      tue1 fri4
y9a   geography  gill      room_7      mon5 wed3
y9a   pe         evans     gym         tue2 thu1
y9a   art        kowalski  art_room    tue5
y9a   music      bell      music_room  thu5
y9a   drama      price     hall        fri2
y9a   computing  nakamura  it_suite    mon2

y9b   english    fraser    room_1      mon4 tue2 wed2 thu3
y9b   maths      chen      room_4      tue5 wed1 thu1 fri1
y9b   biology    moss      lab_2       wed4
y9b   chemistry  okafor    lab_1       mon2 thu4
y9b   physics    iqbal     lab_2       fri2
y9b   french     dubois    room_5      mon5 wed3 fri4
y9b   history    haddad    room_6      tue4 thu5
y9b   geography  gill      room_7      mon3 thu2
y9b   pe         evans     gym         tue3 fri3
y9b   art        kowalski  art_room    mon1
y9b   music      bell      music_room  fri5
y9b   drama      price     hall        wed5
y9b   computing  nakamura  it_suite    tue1

y10a  english    fraser    room_1      mon3 tue3 wed5 thu4
y10a  maths      abara     room_3      mon4 wed3 thu1 fri2
y10a  biology    moss      lab_2       wed2 thu5
y10a  chemistry  okafor    lab_1       tue2 fri5
y10a  physics    iqbal     lab_2       wed1
y10a  physics    iqbal     lab_1       mon5
y10a  french     dubois    room_5      mon2 tue1 fri1
y10a  pe         evans     gym         tue5 thu2

y10b  english    joyce     room_2      tue3 wed5 thu5 fri2
y10b  maths      chen      room_4      mon4 tue1 wed3 thu2
y10b  biology    moss      lab_2       mon5 fri5
y10b  chemistry  okafor    lab_1       tue5 wed1
y10b  physics    iqbal     lab_2       mon2 thu1
y10b  french     laurent   room_3      fri1
y10b  french     laurent   room_6      wed2
y10b  french     laurent   room_5      tue2
y10b  pe         evans     gym         mon3 thu4

y10   history    haddad    room_6      mon1 wed4 fri3
y10   geography  gill      room_7      mon1 wed4 fri3
y10   computing  nakamura  it_suite    mon1 wed4 fri3
y10   art        kowalski  art_room    tue4 thu3 fri4
y10   music      bell      music_room  tue4 thu3 fri4
y10   drama      price     hall        tue4 thu3 fri4

y11a  english    joyce     room_2      mon5* tue1 wed2 thu4
y11a  maths      abara     room_3      mon3* tue5 wed4 thu5
y11a  biology    moss      lab_2       wed3 fri3
y11a  chemistry  okafor    lab_1       thu1 fri2
y11a  physics    iqbal     lab_2       mon1
y11a  physics    iqbal     lab_1       thu3
y11a  french     dubois    room_5      mon4 tue4 wed5
y11a  pe         evans     gym         mon2 fri4

y11b  english    fraser    room_1      mon5* wed3 thu5 fri4
y11b  maths      chen      room_4      mon2* wed4 thu3 fri3
y11b  biology    moss      lab_2       tue5 thu4
y11b  chemistry  okafor    lab_1       mon1 wed5
y11b  physics    iqbal     lab_2       tue1
y11b  physics    iqbal     lab_1       mon4
y11b  french     dubois    room_5      mon3 thu1 fri2
y11b  pe         evans     gym         tue4 wed2

y11   history    haddad    room_6      tue2 wed1 fri5
y11   geography  gill      room_7      tue2 wed1 fri5
y11   computing  nakamura  it_suite    tue2 wed1 fri5
y11   art        kowalski  art_room    tue3 thu2 fri1
y11   music      bell      music_room  tue3 thu2 fri1
y11   drama      price     hall        tue3 thu2 fri1
