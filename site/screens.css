/* Every condition on the window's size is named here, and the other sheets use it as in
   `@variant sideways { … }`. The build turns that into a plain media query. A rem is 16 pixels.

   There are three layouts, and a window has exactly one of them.

                     under 35rem wide   35 to 58rem   over 58rem
   36rem or higher   stacked            stacked       roomy
   under 36rem       stacked            sideways      sideways

   Roomy has the book beside the stage and the keys, and is what the sheets say with no variant.
   In any layout, each part of the page also shrinks in steps of its own. For example:

                        1280×800  768×1024  390×800   320×568   844×390   568×320
   stacked                 ·         x         x         x         ·         ·
   stacked-pinned          ·         x         x         x         ·         ·
   sideways                ·         ·         ·         ·         x         x
   sideways-low            ·         ·         ·         ·         ·         x
   stacked-or-sideways     ·         x         x         x         x         x
   medium-title            ·         x         x         x         x         x
   small-headings          ·         ·         x         x         x         x
   tiny-header             ·         ·         ·         x         ·         x
   small-script            ·         x         x         x         x         x
   fitted-script           ·         ·         ·         x         ·         x
   small-keys              ·         ·         ·         x         x         x
   small-controls          ·         ·         x         x         x         x
   small-tally             ·         ·         ·         x         ·         x
   small-review            ·         ·         ·         ·         ·         x
   narrow-form             ·         ·         x         x         ·         x
   rivals-in-sight         x         ·         ·         ·         ·         · */

/* Variants come with Tailwind. An empty theme turns them on, and adds no style or class. */
@import "tailwindcss/theme.css";
@theme { --*: initial }

/* The stage, the book and the keys are in one column, as on a phone or a tablet held upright. */
@custom-variant stacked { @media (width < 35rem), (width <= 58rem) and (height >= 36rem) { @slot; } }

/* If that column is high enough, the keys stay at its foot while the rest scrolls. */
@custom-variant stacked-pinned { @media (width < 35rem) and (height >= 30rem), (width <= 58rem) and (height >= 36rem) { @slot; } }

/* The stage and the keys fill the height, and the book scrolls beside them. */
@custom-variant sideways { @media (width >= 35rem) and (height < 36rem) { @slot; } }

/* If even that is tight, the header is above the book alone. */
@custom-variant sideways-low { @media (width >= 35rem) and (height < 23rem) { @slot; } }

@custom-variant stacked-or-sideways { @media (height < 36rem), (width <= 58rem) { @slot; } }

/* The play's title shrinks first, then every heading, and at last the header's buttons. */
@custom-variant medium-title { @media (width <= 58rem), (height <= 46rem) { @slot; } }
@custom-variant small-headings { @media (height < 36rem), (width <= 58rem) and (height <= 54rem) { @slot; } }
@custom-variant tiny-header { @media (width < 23rem), (width >= 35rem) and (height < 23rem) { @slot; } }

/* The script shrinks, and then shrinks further to fit a long title or first line. */
@custom-variant small-script { @media (width <= 75rem), (height <= 46rem) { @slot; } }
@custom-variant fitted-script { @media (width < 48rem) and (height < 46rem) { @slot; } }

/* The keys, their letters and the board above them. */
@custom-variant small-keys { @media (height < 36rem), (width <= 58rem) and (height <= 46rem) { @slot; } }

/* Rows of buttons, and the form for writing a play. */
@custom-variant small-controls { @media (width <= 38rem), (height < 36rem) { @slot; } }
@custom-variant narrow-form { @media (width <= 38rem) { @slot; } }

@custom-variant small-tally { @media (width < 23rem), (width < 48rem) and (height < 36rem) { @slot; } }
@custom-variant small-review { @media (height < 23rem) { @slot; } }

/* The book's list of rivals needs no scrolling, so the stage doesn't repeat it. */
@custom-variant rivals-in-sight { @media (width > 58rem) and (height >= 40rem) { @slot; } }
