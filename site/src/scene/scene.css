.scene { display: block; width: 100%; }
.thumbnail { min-height: 100%; }

.moonlight { fill: #8d86cf; mix-blend-mode: multiply; opacity: 0; transition: opacity 1.2s; }
.moonlight.shining { opacity: 1; }

/* A phone shows six tenths of the picture once the day has begun, and pans to follow the family. */
@media (max-width: 40rem) {
  .scene.close-up { width: calc(100% / 0.6); max-width: none; translate: clamp(-40%, 30% - var(--focus), 0%); }
}

@media (prefers-reduced-motion: no-preference) {
  .scene { transition: translate 0.9s; }
}

/* Full moonlight leaves the rooms' names too dim. */
@media (forced-colors: active) {
  .moonlight.shining { opacity: 0.5; }
}
