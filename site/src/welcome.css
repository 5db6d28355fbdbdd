.welcome {
  display: grid;
  grid-template-rows: 1fr auto;
  min-height: 100dvh;
  background: linear-gradient(light-dark(#e2eff9, #0b1726), light-dark(#fdeadd, #123a3c));
}

main { display: flex; flex-wrap: wrap; align-items: center; align-content: center; gap: 2rem 4rem; max-width: 64rem; margin-inline: auto; padding: 2rem 1.25rem }
.pitch { display: grid; flex: 1 1 22rem; gap: 1.25rem }
h1, p { margin: 0 }
h1 { font-size: clamp(2rem, 5vw, 3.25rem); line-height: 1.08 }
p { font-size: 1.2rem }
ul { display: grid; gap: 0.75rem; margin: 0; padding: 0 }
li { display: flex; align-items: center; gap: 0.75rem; margin: 0 }
li :global(svg) { flex: none; width: 1.25rem; height: 1.25rem; color: var(--primary-text) }

.mountains { display: block; width: 100%; height: max(5rem, 15vw) }
.far { fill: light-dark(#a9c4dc, #23425f) }
.snow { fill: light-dark(#fff, #9db7cc) }
.near { fill: light-dark(#4d8079, #15302f) }
.river { fill: light-dark(#1d6396, #0d2438) }
