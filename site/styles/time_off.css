/* The Time off dialog. Notices are drawn over any dialog, so this one leaves them a strip of the
   window, and they stay in it. The strip is there even when it's empty, so that no control moves. */

.time-off { --square-height: 42px }
.time-off .stack :is(h2, p) { margin: 0 }

/* A window that's upright has the strip along its foot, with room for the newest toast. */
@media (orientation: portrait) {
  .time-off { --strip: 6rem; bottom: var(--strip); max-height: calc(100% - var(--strip) - 8px) }
  .time-off .toast:not(:first-child) { display: none }

  .time-off :is(.toasts, #notices) {
    --toasts-inset: auto 8px 6px auto;

    max-height: calc(var(--strip) - 10px) !important; /* The toasts set their own, inline. */
    overflow-y: auto;
  }

  .time-off .toasts { width: min(30rem, 100% - 16px) }
  .time-off #notices { bottom: 6px }
  .time-off .toast { margin: 0; padding-block: 4px; font-size: 0.85rem; line-height: 1.25 }
}

/* One that's on its side has it down the right, and the dialog is centered if there's room. */
@media (orientation: landscape) {
  .time-off {
    --strip: min(23rem, 40vw);

    max-width: calc(100% - var(--strip) - 8px);
    margin-right: max(var(--strip), 50vw - 13.5rem);
  }

  .time-off :is(.toasts, #notices) {
    inset: auto 1rem 1rem auto;
    max-width: calc(var(--strip) - 1.5rem);
  }
}

@media (orientation: landscape) and (max-width: 50rem) {
  .time-off .toast { flex-wrap: wrap; justify-content: end }
  .time-off .toast > span { flex-basis: 100% }
}

/* On a small phone, Done still shows without scrolling. */
@media (orientation: portrait) and (max-height: 44rem) {
  .time-off { --square-height: clamp(32px, 20dvh - 82px, 42px); padding: 14px }
  .time-off .stack { gap: 8px }
  .time-off .stack p { font-size: 0.85rem }
}
