.with-beetle {
  display: inline-flex;
  align-items: center;
  gap: 0.45rem;
  vertical-align: middle;
  --beetle-size: 1.3rem;
}
