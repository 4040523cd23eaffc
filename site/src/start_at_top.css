.room {
  position: absolute;
  top: 0;
  width: 1px;
  height: 1000000px;
}
