/* Which layout a window gets, and all that differs between them. Each window gets just one.

   Layout     Width         Height       The flowers and the panel      The picture
   Wide       1020 and up   any          side by side, under it         scrolls with the page
   Tall       700 to 1019   560 and up   one above the other, under it  scrolls with the page

   The other four are small. They have the flowers two by two, above the panel.

   Upright    under 700     see below    scroll under it                stays at the top
   Sideways   640 to 1019   under 560    scroll beside it               stays at the top
   Cramped    under 640     under 560    under it                       scrolls with the page
   Squarish   under 700     560 and up   under it                       scrolls with the page

   A window is Upright, and not Squarish, if it's at least as tall as it's wide. It's Upright, and
   not Cramped, if it's at least a quarter taller than it's wide.

   From 1020 there's room for four flowers beside the panel, which is 340 wide, and from 700 for four
   in a row. Under 560 there's little room below a full-sized picture and its caption, and from 640
   there's room for the panel beside the narrowest picture.

   The picture is 1200 by 496, so it's about 2.4 times as wide as it's tall. If its frame (.window)
   is narrower than its min-width, it slides sideways in there. The stage is that frame with the
   caption, and the bench has the flowers and the panel.

   A few views also tighten up where they wouldn't fit, whatever the layout. Those rules are in their
   own sheets: the album, the toolbar, the panel's wish, the names, and the words about swiping. */

/* A layout has these unless it gives its own. At 740 the ants are large enough to play with. */
main { grid-template-columns: minmax(0, 1fr) }
.stage { position: relative }
.picture { min-width: 740px }

/* Wide */
@media (width >= 1020px) {
  /* The stage and the bench are together two thirds as tall as they're wide, and the header takes 50.
     So the page narrows in a short window, to keep the flowers in sight below the ants. */
  main { max-width: clamp(1020px, (100dvh - 50px) * 1.5, 1700px) }
  .bench { grid-template-columns: minmax(0, 1fr) 340px }
  .flower-bed { grid-template-columns: repeat(4, minmax(0, 1fr)) }
  .caption { --caption-size: 1.15rem }
  .swipe { display: none }
  .garments { justify-content: space-between }
  .patches { font-size: 24px }
}

@media (width < 1020px) {
  .bench { grid-template-columns: minmax(0, 1fr) }
  .garments { justify-content: space-around }

  /* A stain's button is 1em across. Unless the layout gives a size, it grows with the panel. */
  .patches { font-size: var(--patch-size, clamp(24px, 7.4vw, 36px)) }

  /* Tall. There's always room for the longest caption, so the flowers never move under the
     scissors. That's two lines here, and three in the small layouts. */
  @media (width >= 700px) and (height >= 560px) {
    .flower-bed { grid-template-columns: repeat(4, minmax(0, 1fr)) }
    .caption { --caption-size: 1.15rem; min-height: 2lh }
    .swipe { display: none }
  }

  /* The four small layouts. Squarish needs nothing more than this. */
  @media (width < 700px), (height < 560px) {
    .flower-bed { grid-template-columns: repeat(2, minmax(0, 1fr)) }
    .caption { --caption-size: 1rem; min-height: 3lh }

    /* Unless the window is wider than it's tall, the stage hides whatever passes under it. */
    @media (orientation: portrait) {
      .stage { z-index: 2; background: var(--paper) }
    }

    /* Upright, as a phone is usually held */
    @media (orientation: portrait) and (height >= 560px), (aspect-ratio <= 4 / 5) {
      .stage { position: sticky; top: 0 }

      /* A picture that's 112svh wide is 46svh tall, which leaves over half the window for the rest. */
      .picture { min-width: min(740px, 112svh) }

      /* A control that's scrolled to stops below the stage. That's the picture's height, which is
         306 at most, and 84 for its frame, the caption and the gaps. */
      .bench :is(button, input) { scroll-margin-top: calc(min(306px, 46svh) + 84px) }
    }

    /* Sideways, as a phone is on its side */
    @media (width >= 640px) and (height < 560px) {
      /* The picture shows at least 260 of its width, and its frame takes 5. */
      main { grid-template-columns: minmax(265px, 1fr) minmax(0, 340px) }
      main > header { grid-column: 1 / -1 }

      /* A picture that filled a wider stage would be taller than the window. The 10 is to spare. */
      .stage { position: sticky; top: 0; place-self: start center; width: min(100%, 100svh * 2.4 - 10px) }

      /* It leaves 92 for its frame, the caption and the gaps. Under 450 the names would collide. */
      .picture { min-width: clamp(450px, (100svh - 92px) * 2.4, 740px) }

      /* The panel is 340 wide, however wide the window is. */
      .patches { --patch-size: 26px }
    }

    /* Cramped, with no room under the picture or beside it */
    @media (width < 640px) and (height < 560px) and (aspect-ratio > 4 / 5) {
      /* It's as large as still fits the window's height. The 15 is its frame's 5, and 10 to spare. */
      .picture { min-width: clamp(450px, 100svh * 2.4 - 15px, 740px) }
    }
  }
}
