.food-icon { display: inline-grid; place-items: center; flex: none; width: 2.25rem; height: 2.25rem; border-radius: 30% }
.food-icon :global(svg) { width: 1.25rem; height: 1.25rem }

.food-icon {
  color: light-dark(oklch(0.45 0.13 var(--hue)), oklch(0.85 0.09 var(--hue)));
  background: light-dark(oklch(0.94 0.035 var(--hue)), oklch(0.32 0.06 var(--hue)));
}

.kind-fish { --hue: 35 }
.kind-shellfish { --hue: 205 }
.kind-game { --hue: 5 }
.kind-birds { --hue: 85 }
.kind-berries { --hue: 285 }
.kind-plants { --hue: 145 }

.badges { display: flex; flex-wrap: wrap; gap: 0.35rem }
