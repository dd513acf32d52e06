/* The picture is as large as it can be with the whole game still in the window. */
main {
  display: grid;
  grid-template-columns: min(100%, max(30rem, (100dvh - 9rem) * 1200 / 760));
  place-content: center;
  gap: 0.75rem 1.25rem;
  min-height: 100dvh;
  padding: 0.75rem 1.25rem;
  background: none;
}
