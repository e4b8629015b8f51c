.caption {
  position: absolute;
  top: 0.7rem;
  left: 50%;
  width: max-content;
  max-width: 94%;
  padding: 0.3rem 0.9rem;
  border-radius: 1rem;
  translate: -50%;
  background: #2b1d16b8;
  color: #fff;
  font-weight: 600;
  text-align: center;
}

.caption[data-tone="safe"] { background: #1d6697; }
.caption[data-tone="alarm"] { background: #ffd24d; color: #2b1d16; }
.caption[data-tone="danger"] { background: #c22b20; color: #fff; }

.raids { display: grid; gap: 0.3rem; font-size: 0.85rem; }
h3 { font-size: 1.05rem; }
ul { display: grid; gap: 0.3rem; margin: 0; padding: 0; list-style: none; }
li { display: flex; align-items: baseline; gap: 0.6rem; margin: 0; line-height: 1.35; }
li button { flex: none; font-variant-numeric: tabular-nums; }

@media (max-width: 40rem) {
  .caption { top: 0.35rem; padding: 0.2rem 0.6rem; font-size: 0.75rem; line-height: 1.3; }
}

@media (forced-colors: active) {
  .caption[data-tone="quiet"] { background: Canvas; }
  .caption:not([data-tone="quiet"]) { forced-color-adjust: none; }

  /* Every button has a border here, which would touch the time. */
  li button { padding-inline: 0.3rem; }
}
