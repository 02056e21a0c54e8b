.toolbar { display: flex; flex-wrap: wrap; align-items: center; gap: 0.4rem 1rem; }

h1 { display: flex; align-items: center; gap: 0.6rem; font-size: 1.35rem; white-space: nowrap; }

.logo {
  display: grid;
  place-items: center;
  width: 2.2rem;
  height: 2.2rem;
  border-radius: 0.6rem;
  background: var(--route-1);
  color: white;
}

input { flex: 1 1 16rem; width: auto; font-size: 1rem; text-overflow: ellipsis; }
input:not(:hover, :focus) { border-color: transparent; background: none; box-shadow: none; }

.buttons { display: flex; flex-wrap: wrap; gap: 0.3rem; margin-inline-start: auto; }

@media (width < 26rem) {
  .buttons { gap: 0; }
  .buttons :global(button:not(.icon)) { padding-inline: 0.5rem; }
}
