@import "stet/look";

@palette { color: #ffc93c; gray: cool }

:root {
  --font-heading: "Iowan Old Style", Palatino, "Palatino Linotype", Georgia, serif;
  --font-size: 15px;
  --radius: 10px;

  --abyss: #06202f;
  --foam: #eefaff;
  --mist: #a5c6d4;
  --glass: rgb(4 24 38 / 0.72);
  --glass-edge: rgb(190 235 255 / 0.2);
  --gold: #ffd35c;
  --coral: #ff8f78;
  --violet: #e0b3ff;
  --lungs: #7fe9fb;
}

body { background: var(--abyss) }

/* If the browser took a slipping finger for a scroll, it would keep every other finger's tap too. */
main { position: fixed; inset: 0; overflow: hidden; color: var(--foam); touch-action: pinch-zoom }

/* The tables and the buttons take their ground from these. */
main.dark {
  --background: var(--abyss);
  --card: var(--abyss);
  --popover: var(--abyss);
  --secondary: #173a4d;
  --border: var(--glass-edge);
}

dialog::backdrop { background: rgb(3 30 52 / 0.45) }

#sea { position: absolute; inset: 0; width: 100%; height: 100% }

/* On a phone the menu takes the bottom of the screen, so the guide dives above it. */
@media (max-width: 40rem) {
  #sea.behind-menu { height: max(100% - 26rem, 35%) }
}

.glass {
  padding: 0.5rem 0.9rem;
  border: 1px solid var(--glass-edge);
  border-radius: var(--radius);
  background: var(--glass);
}
