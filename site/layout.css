/* All of the page's breakpoints are here. The window's width picks one of three layouts:

   From 1180   Three columns: the outline, the picture and the advice. Each scrolls by itself.
   From 860    Two columns. The advice goes under the picture, and they scroll together, with the
               verdict in sight above them. The top bar's buttons keep only their icons.
   Under 860   One column: the picture, then the outline, then the advice. The whole page scrolls,
               with the verdict in sight at the top, and any notice at the bottom.

   The one column is tightened twice for phones:

   Under 560   The scenes get a row of their own, and the three small pictures go under the large.
   Under 360   The scenes' buttons give up their padding.

   A short window changes any of those:

   Under 600   The outline's panel scrolls as a whole, so that its rows keep their room.
   Under 480   The verdict scrolls away, and the picture shrinks to fit.

   The smallest window that has to work is 320 by 300. A view's own sheet comes after this one, so a
   rule here names the part that's round its element too, in order to outweigh that sheet. */

/* Three columns */

.app {
  display: grid;
  grid-template: auto auto minmax(0, 1fr) / minmax(0, 1fr);
  height: 100dvh;
}

.workspace {
  display: grid;
  grid-template-columns: 23rem minmax(0, 1fr) 18rem;
  overflow-wrap: anywhere;
}

.bench {
  display: contents;
}

/* The width is limited so that a large picture doesn't push its explanation out of sight. */
.middle {
  display: grid;
  grid-template-columns: minmax(0, max(40rem, (100dvh - 27rem) * 1.9));
  justify-content: center;
  gap: 0.75rem;
  align-content: start;
  padding: 0.75rem 1rem;
  overflow-y: auto;
}

.layers-panel {
  display: flex;
  flex-direction: column;
  min-height: 0;
  border-right: 1px solid var(--border);
  background: var(--card);
}

.advice {
  border-left: 1px solid var(--border);
  background: var(--card);
  overflow-y: auto;
}

/* Two columns or fewer */

@media (width < 1180px) {
  .workspace {
    grid-template-columns: 23rem minmax(0, 1fr);
  }

  .bench {
    display: flex;
    flex-direction: column;
    gap: 0.75rem;
    padding: 0.75rem;
    overflow-y: auto;
    scroll-padding-top: 9rem;
  }

  .middle {
    display: contents;
  }

  .advice {
    border: 1px solid var(--border);
    border-radius: 8px;
    overflow: visible;
  }

  .top-bar h1 {
    width: auto;
    margin-right: 0.5rem;
  }

  .top-bar .ghost span {
    position: absolute;
    clip-path: inset(50%);
    width: 1px;
    overflow: hidden;
  }

  .middle .banner h2 {
    font-size: 1rem;
  }
}

/* The verdict stays in sight if there's room, but however many names it has, it can't cover all. */
@media (width < 1180px) and (height >= 480px) {
  .middle .banner {
    position: sticky;
    top: 0;
    z-index: 2;
    flex: none;
    max-height: calc(100dvh - 15rem);
    overflow-y: auto;
    box-shadow: 0 -0.4rem 0 0.4rem var(--background);
  }
}

/* One column */

@media (width < 860px) {
  html {
    scroll-padding-top: 9rem;
  }

  .app {
    display: flex;
    flex-direction: column;
    height: auto;
  }

  .workspace {
    display: flex;
    flex-direction: column;
    gap: 0.75rem;
    padding: 0.75rem;
  }

  .bench {
    display: contents;
  }

  .layers-panel,
  .advice {
    order: 1;
    border: 1px solid var(--border);
    border-radius: 8px;
  }

  /* The top of the page is usually out of sight, so a notice can't go there. */
  .app > .notice {
    position: sticky;
    bottom: 0;
    z-index: 3;
    order: 1;
    background: var(--background);
  }

  .middle .banner {
    column-gap: 0.4rem;
    padding: 0.5rem 0.6rem;
    font-size: 0.9rem;
  }

  .banner .buttons {
    flex-direction: column-reverse;
    gap: 0.1rem;
  }

  .banner .buttons button {
    min-height: 2rem;
    padding-block: 0;
  }
}

/* Phones */

@media (width < 560px) {
  .app .top-bar {
    gap: 0.3rem 0;
    padding-inline: 0.75rem;
  }

  .top-bar h1 {
    margin: 0;
    font-size: 1rem;
  }

  .top-bar .ghost {
    padding-inline: 0.55rem;
  }

  .top-bar .segmented {
    order: 1;
    width: 100%;
  }

  .top-bar .segmented button {
    flex: 1;
  }

  .middle .stage {
    grid-template-columns: minmax(0, 1fr);
    gap: 0.4rem;
  }

  .stage .sides {
    grid-template-columns: repeat(3, minmax(0, 1fr));
  }

  .inspector header h2 {
    width: 100%;
  }
}

/* The scenes' buttons share whatever room their names leave. */
@media (width < 360px) {
  .top-bar .segmented button {
    flex: auto;
    padding-inline: 0;
  }
}

/* Short windows */

@media (height < 600px) {
  .layers-panel {
    overflow-y: auto;
  }
}

/* Only beside the picture can the outline be squeezed. In one column, it's as tall as its rows. */
@media (width >= 860px) and (height < 600px) {
  .layers-panel .outline {
    min-height: 10rem;
  }
}

@media (height < 480px) {
  /* The verdict scrolls away, so nothing has to keep clear of it. */
  html,
  .bench {
    scroll-padding-top: 0;
  }

  /* A finger pans a zoomed picture, so one that filled the window would leave nothing to
     scroll by. */
  .stage .easel {
    justify-self: center;
    width: min(100%, (100dvh - 7rem) * 1.5);
  }
}
