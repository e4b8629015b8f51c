.site { position: absolute; bottom: 48%; display: grid; grid-template-rows: auto 1fr; justify-items: center; gap: 3px; width: 10%; height: max(18%, 4rem); translate: -50%; }
.site::after { content: ""; position: absolute; inset: 100% 1px auto; height: 5px; border-radius: 3px; background: #5a2d0f33; }
.site.overlooked::after, .overlooked .hours { background: #2478ad; color: #fff; }
.hours { padding: 0 0.6em; border-radius: 1em; background: #fffaf0e0; color: #45290f; font-size: clamp(0.6rem, 1.4cqw, 0.8rem); font-weight: 700; white-space: nowrap; }

button { display: grid; place-items: center; width: max(58%, 2.75rem); height: 100%; min-height: 0; padding: 0; border: 2px dashed #fffaf0; border-radius: 10px; background: #45290f24; color: #fffaf0; }
button:hover { background: #45290f70; }
button:disabled { opacity: 0.3; }
button[aria-pressed="true"] { border-color: transparent; background: none; color: transparent; box-shadow: none; }
button[aria-pressed="true"]:is(:hover, :focus-visible) { color: #fffaf0; }

/* The theme's colors can't be counted on to show against the sand, so they bring their own backing. */
@media (forced-colors: active) {
  .hours, .site::after { outline: 1px solid CanvasText; background: Canvas; }
  .site.overlooked::after, .overlooked .hours { forced-color-adjust: none; background: Highlight; color: HighlightText; }
  button[aria-pressed="false"], button[aria-pressed="true"]:is(:hover, :focus-visible) { background: ButtonFace; color: ButtonText; }
  button:focus-visible { outline-offset: -6px; }
}
