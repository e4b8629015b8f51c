.plumage { fill: #3f3129; }
.far-wing, .saddle { fill: #2a211d; }
.breast { fill: #efe6d6; }
.beak { fill: #f0b929; }
.coat { fill: #b5612a; }
.hood { fill: #e3b02c; stroke: #7a5510; stroke-width: 1.5; }

.talons, .limbs, .coils, .tongue { fill: none; stroke-linecap: round; stroke-linejoin: round; }
.talons { stroke: #f0b929; stroke-width: 3; }
.limbs { stroke: #94491c; stroke-width: 6; }
.coils { stroke: #b98513; stroke-width: 9; }
.tongue { stroke: #b0201a; stroke-width: 1.5; }

@media (prefers-reduced-motion: no-preference) {
  .raider { transition: translate 0.17s linear; }
}
