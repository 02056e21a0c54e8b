ul {
  display: grid;
  flex: 1;
  align-content: start;
  gap: 0.75rem;
  margin: 0;
  padding: 0;
  overflow-y: auto;
  list-style: none;

  /* A shadow along the bottom shows that there's more, until the list's end covers it. */
  background:
    linear-gradient(transparent, var(--background) 50%) bottom / 100% 2.5rem no-repeat local,
    linear-gradient(transparent, #8885) bottom / 100% 1rem no-repeat;
}

.title { display: flex; flex-wrap: wrap; align-items: center; gap: 0.35rem; }
.title strong { margin-inline-start: auto; }

.track { position: relative; display: flex; height: 1.4rem; margin: 0.65rem 0.6rem 0.3rem; }
.road { flex: 1; border: 4px solid var(--route); border-radius: 0.55rem; }

.bus {
  position: absolute;
  width: 15px;
  height: 9px;
  translate: -50% -50%;
  border: 2px solid var(--foreground);
  border-radius: 3px;
  background: var(--foreground);
  box-shadow: 0 0 0 1px var(--background);
}

.rightward { top: calc(100% - 2px); border-radius: 2px 5px 5px 2px; }
.leftward { top: 2px; border-radius: 5px 2px 2px 5px; }
.resting { top: 50%; background: var(--background); }

@media (prefers-reduced-motion: no-preference) {
  .playing .bus { transition: left 100ms linear, top 100ms linear; }
}

.terminals { display: flex; gap: 0.5rem; font-size: 0.72rem; overflow-wrap: anywhere; }
.terminals span { flex: 1; text-align: center; }
.terminals span:first-child { text-align: start; }
.terminals span:last-child { text-align: end; }
.sum { display: block; font-size: 0.72rem; }
