/* Every size at which the page changes, by name. A sheet uses a name as `@variant strips { … }`, and
   the build puts the condition in its place. Change when a layout applies here, and how it looks in
   the sheets that use its name.

   Sizes in em are about room, since a larger font leaves less of it in the same window. So a laptop
   with a large font gets the same layouts as a phone. The sizes in the comments are for the usual
   font, of 16 pixels. */

/* ---- The window ---- */

/* Up to 700 wide. The mats are one above another, and the header takes another row. */
@custom-variant narrow (@media (width <= 43.75em));

/* Under 560 wide, which is too little for strips. */
@custom-variant very-narrow (@media (width < 35em));

/* Up to 620 high. A round's mats are one above another, and close together. */
@custom-variant low (@media (height <= 38.75em));

/* ---- A round ----
   Its mats have one of three layouts, which are in screens/pair.css. Columns are the default, with
   the mats side by side. In a window that's narrow or low they're stacked, as cards or as strips. */

@custom-variant stacked (@media (width <= 43.75em) or (height <= 38.75em));

/* The nests face each other from left and right, over the buttons. An upright phone has these. */
@custom-variant cards (@media (width < 35em) or ((width <= 43.75em) and (height > 38.75em)));

/* Each mat is one low row, with its buttons at the end. Most sideways phones have these. */
@custom-variant strips (@media (width >= 35em) and (height <= 38.75em));

/* Cards on the smallest phones when they're sideways, under 560 wide and up to 360 high. */
@custom-variant short-cards (@media (width < 35em) and (height <= 22.5em));

/* Up to 850 wide, a mat has less padding and smaller buttons, whichever its layout. */
@custom-variant slim-mats (@media (width <= 53.125em));

/* Up to 1100 wide, the tally and the story are below the mats, and not beside them. */
@custom-variant aside-below (@media (width <= 68.75em));

/* ---- Packing ----
   It has columns by default, and rows in a narrow window. These layouts are in
   screens/packing_screen.css and screens/nest_preview.css. */

/* In a low, wide window, three small mats are side by side over one row of loose dolls. This
   shrinks words too, so it's in pixels. */
@custom-variant flat-packing (@media ((orientation: landscape) and (height <= 560px)) or ((560px <= width <= 700px) and (height <= 620px)));

/* Sideways and under 640 wide, the header is tighter and the bar's buttons have no icons. */
@custom-variant tight-packing (@media (orientation: landscape) and (width < 40em));

/* Sideways and under 560 wide, a nest's strength is smaller too. */
@custom-variant tightest-packing (@media (orientation: landscape) and (width < 35em));

/* There's no room for the sum under each nest. A touch screen's buttons take more of the height. */
@custom-variant no-sums (@media (orientation: landscape) and ((height <= 300px) or (width < 35em) or ((pointer: coarse) and (height <= 350px))));

/* ---- The header ----
   These are in screens/duel_screen.css. Over cards, only its purses stay in view. */

/* The whole header stays in view, over strips or over columns that have the aside below them. */
@custom-variant pinned-header (@media (43.75em < width <= 68.75em) or ((width >= 35em) and (height <= 38.75em)));

/* It's two thin rows wherever a round would have strips, and between rounds if packing is tight.
   This one asks about a class too, so it's used inside `.duel { … }`. */
@custom-variant thin-header {
  @variant strips { @slot; }
  @variant tight-packing { &:not(.in-round) { @slot; } }
}

/* ---- The size of words ----
   These go with the layouts above, but their heights are in pixels. In em, a larger font would
   bring them on, and the words would shrink just when someone had asked for larger ones. */

/* The words that go with stacked mats. */
@custom-variant small-words (@media (width <= 43.75em) or (height <= 620px));

/* The header's words that go with strips. */
@custom-variant small-header-words (@media (width >= 35em) and (height <= 620px));

/* A chart's words on a slim or low mat, where the count of fillings needs a window 1280 wide. */
@custom-variant small-chart (@media (width <= 53.125em) or (height <= 620px));
@custom-variant no-count (@media (width < 1280px) and ((width <= 53.125em) or (height <= 620px)));

/* A chart on a phone's strip, which is scaled down so far that its marker has to be larger. */
@custom-variant smallest-chart (@media (560px <= width <= 950px) and (height <= 620px));

/* ---- The first screen ---- */

/* The rivals are a list, and not a row, whatever the font. */
@custom-variant rivals-list (@media (width <= 700px));
