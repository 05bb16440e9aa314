/* The table of lessons and its toolbar. */

.lessons { display: flex; flex-direction: column; grid-area: table; overflow: hidden }
.toolbar { display: grid; gap: 10px; padding: 14px 16px 8px }
.toolbar .row { --gap: 8px }

.lesson-grid { flex: 1; min-height: 0 }
.lesson-grid :is(td, th):first-child { padding-inline-start: 16px }
.lesson-grid tr:has(.subject-tag) td { height: 38px; padding-block: 0 }
