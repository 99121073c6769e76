@import "stet/look";

/* Tailwind is here for `@variant`, which names the layouts. Its reset and its theme are left out. */
@import "tailwindcss/utilities" layer(utilities);
@import "./layouts.css";

@palette { color: #e9b44c; gray: warm }

/* The page is a black lacquer table with linen mats, so it's dark whatever the device prefers. */
:root {
  --gold: #edbd5a;
  --linen: #f6ead0;
  --linen-ink: #3a2013;
  --linen-faint: #70553d;
  --thread: #b3262d;
  --win: #1f7347;
  --font-heading: "Iowan Old Style", "Palatino Linotype", Palatino, Georgia, "Liberation Serif", serif;
  --radius: 0.7rem;
  --font-size: 0.9375rem;
}

.page {
  --background: #1b0d10;
  --card: #2b171a;
  --popover: #2b171a;
  --border: #55342f;
  --foreground: #f6ead0;
  --muted-foreground: #c6ae98;
  --secondary: #47272a;
  --accent: #47272a;
  --lacquer: radial-gradient(ellipse 80% 70% at 50% 40%, #43181c, var(--background));
  display: grid;
  min-height: 100dvh;
  background: var(--lacquer);
}

.mats { display: grid; grid-template-columns: repeat(3, minmax(0, 1fr)); gap: 1rem }

/* A row of dolls from one nest. They overlap if there isn't room for them all. */
.lineup { display: flex; gap: 3px; align-items: end; justify-content: center; min-height: calc(var(--doll-unit) * 21 + 1.3rem) }
.lineup > * { flex: 0 1 auto; justify-content: start; min-width: 0; height: auto }
.lineup > :last-child { flex: none }

/* The bar at the foot of the table, which says what to do next. */
.prompt {
  position: sticky;
  bottom: 0;
  z-index: 2;
  display: flex;
  flex-wrap: wrap;
  align-items: center;
  gap: 0.5rem;
  margin-block: -0.3rem 0;
  padding: 0.55rem 0.6rem 0.55rem 1rem;
  border-radius: 0.8rem 0.8rem 0 0;
  background: var(--card);
}

.prompt > p { flex: 1; margin: 0; font-size: 1.05rem }

.paint-red { --paint: #d8343a; --paint-dark: #a51c27; --paint-trim: #ffd873; --paint-ink: #a51c27 }
.paint-blue { --paint: #3471cc; --paint-dark: #1f4a96; --paint-trim: #e6f2ff; --paint-ink: #1f4a96 }
.paint-green { --paint: #2f9660; --paint-dark: #1a6641; --paint-trim: #e9f5b0; --paint-ink: #1a6641 }
.paint-gold { --paint: #f7c139; --paint-dark: #e39a14; --paint-trim: #8a3410; --paint-ink: #8a4a08 }

@variant narrow {
  .mats { grid-template-columns: minmax(0, 1fr); gap: 0.5rem }
  .prompt { margin-inline: -0.5rem; padding-left: 0.7rem }
  .prompt > p { font-size: 0.9rem; line-height: 1.3 }
}

@keyframes wobble { 20% { rotate: -7deg } 45% { rotate: 5deg } 70% { rotate: -2.5deg } }

@media (prefers-reduced-motion: reduce) {
  *, ::before, ::after { animation: none !important; transition: none !important }
}
