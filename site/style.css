@import "stet/look";

/* Rosa mexicano, on warm paper. Each view has the rest of its styles beside it. */
@palette { color: #c8146e; gray: warm }

:root { --radius: 0.55rem; }

@media screen {
  body { background: light-dark(#f7f2e9, #171513); }
}

.page {
  display: flex;
  flex-direction: column;
  gap: 1rem;
  max-width: 80rem;
  margin-inline: auto;
  padding: 1rem clamp(0.6rem, 2.5vw, 2rem) 4rem;
}
