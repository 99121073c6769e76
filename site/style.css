@import "stet/look";

@palette { color: #e9b44c; gray: warm }

/* The page is a black lacquer table with linen mats, so it's dark whatever the device prefers. */
:root {
  --gold: #edbd5a;
  --linen: #f6ead0;
  --linen-ink: #3a2013;
  --linen-faint: #70553d;
  --thread: #b3262d;
  --background: #1b0d10;
  --card: #2b171a;
  --popover: #2b171a;
  --border: #55342f;
  --foreground: #f6ead0;
  --muted-foreground: #c6ae98;
  --font-heading: "Iowan Old Style", "Palatino Linotype", Palatino, Georgia, "Liberation Serif", serif;
  --radius: 0.7rem;
  --font-size: 15px;
}

.page {
  display: grid;
  min-height: 100dvh;
  background: radial-gradient(ellipse 80% 70% at 50% 40%, #43181c, var(--background));
}

.paint-red { --paint: #d8343a; --paint-dark: #a51c27; --paint-trim: #ffd873; --paint-ink: #a51c27 }
.paint-blue { --paint: #3471cc; --paint-dark: #1f4a96; --paint-trim: #e6f2ff; --paint-ink: #1f4a96 }
.paint-green { --paint: #2f9660; --paint-dark: #1a6641; --paint-trim: #e9f5b0; --paint-ink: #1a6641 }
.paint-gold { --paint: #f7c139; --paint-dark: #e39a14; --paint-trim: #8a3410; --paint-ink: #8a4a08 }

@keyframes wobble { 20% { rotate: -7deg } 45% { rotate: 5deg } 70% { rotate: -2.5deg } }

@media (prefers-reduced-motion: reduce) {
  *, ::before, ::after { animation: none !important; transition: none !important }
}
