.alert {
  margin: 0;
  border-radius: 0;
}
