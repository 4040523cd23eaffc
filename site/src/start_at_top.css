/* The router waits for the page to be long enough before it returns to where the page was. This is
   taller than the page could ever have been, so that happens at once, before the page goes to its
   top, and never afterward. */
.room {
  position: absolute;
  top: 0;
  width: 1px;
  height: 1000000px;
}
