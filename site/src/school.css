.school { display: grid; gap: 0.6rem; }
.school > p { max-width: 48rem; }
.line { display: grid; grid-template-columns: 12.5rem minmax(0, 1fr) 21rem; align-items: center; gap: 0.3rem 1.2rem; }
.who { display: flex; align-items: center; gap: 0.6rem; }
small { display: block; color: var(--muted-foreground); }
.playback { margin-left: 0.4rem; background: light-dark(#b4e6df, #1f5a54); color: var(--foreground); }

/* A scale has a column for each age that a pup can sound, and an edge where its prey changes. */
.scale {
  --stingless-edge: calc(100% * (var(--stingless-from) - 1) / var(--oldest-voice));
  --live-edge: calc(100% * (var(--live-from) - 1) / var(--oldest-voice));
  display: grid;
  grid-template-columns: repeat(var(--oldest-voice), minmax(0, 1fr));
}

.band { display: flex; flex-wrap: wrap; align-items: center; justify-content: center; column-gap: 0.4rem; padding: 0.3rem 0; background: #f8e9cd; color: #45290f; line-height: 1.2; text-align: center; }
.band:first-child { border-radius: 8px 0 0 8px; }
.band:nth-child(2) { background: #f3d29c; }
.band:last-child { border-radius: 0 8px 8px 0; background: #edb27e; }
.band svg { width: 3rem; }
.band b { text-transform: capitalize; }
.band small { color: inherit; }

.ladder { height: 1.9rem; place-items: center; border-radius: 8px; background: linear-gradient(90deg, #f8e9cd var(--stingless-edge), #f3d29c 0 var(--live-edge), #edb27e 0); }
i { grid-row: 1; display: block; width: 1.3rem; height: 1.3rem; border: 2px solid #8a6540; border-radius: 50%; }
i.voice { width: 0.8rem; height: 0.8rem; border: 0; background: #7a44ab; }
.key, .key span { display: flex; align-items: center; gap: 0.35rem; color: var(--muted-foreground); }
.key { gap: 1rem; }

@media (max-width: 55rem) {
  .line { grid-template-columns: minmax(0, 1fr); }
  .band { flex-direction: column; font-size: 0.8rem; }
  .pupil { padding-top: 0.4rem; }
}

@media (forced-colors: active) {
  .school { --stingless: color-mix(in srgb, CanvasText 12%, Canvas); --live: color-mix(in srgb, CanvasText 24%, Canvas); }
  .band, .ladder { forced-color-adjust: none; outline: 1px solid CanvasText; background: Canvas; color: CanvasText; }
  .band:nth-child(2) { background: var(--stingless); }
  .band:last-child { background: var(--live); }
  .band :global(.scorpion) { color: inherit; }
  .band :global(.scorpion.dead) { color: color-mix(in srgb, CanvasText 70%, Canvas); }
  .band :global(.scorpion .sting) { stroke: currentColor; }

  .ladder {
    background: linear-gradient(
      90deg,
      Canvas calc(var(--stingless-edge) - 1px), CanvasText 0 var(--stingless-edge),
      var(--stingless) 0 calc(var(--live-edge) - 1px), CanvasText 0 var(--live-edge),
      var(--live) 0
    );
  }

  i { border-color: CanvasText; }
  i.voice { background: CanvasText; }
}
