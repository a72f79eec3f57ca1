.garden {
  overflow: clip;
  border: 2px solid var(--ink);
  border-radius: 18px;
  background: var(--page);
  box-shadow: 0 0 0 6px var(--paper);
}

.garden .scene { height: clamp(170px, min(37vh, 42vw), 400px); }

.controls {
  display: grid;
  grid-template-columns: 11rem minmax(0, 1fr) auto;
  align-items: center;
  gap: 4px 24px;
  padding: 8px 16px;
}

.teller {
  display: grid;
  align-content: center;
  min-height: 2.6em;
  margin: 0;
  font-size: 1.25rem;
  line-height: 1.3;
  text-align: center;
  text-wrap: balance;
}

.actions {
  display: flex;
  align-items: center;
  gap: 8px;
}

.pull {
  min-height: 48px;
  padding-inline: 1.2em;
  border-radius: 24px;
  font-size: 1.4rem;
  font-weight: 700;
}

.hugs-left {
  display: flex;
  align-items: center;
  height: 24px;
  white-space: nowrap;
}

.hugs-left span { margin-right: 3px; }

.hugs-left .prop-icon {
  flex: 0 1 22px;
  min-width: 0;
}

.notches {
  display: flex;
  gap: 1px;
  height: 12px;
  overflow: hidden;
  border-radius: 6px;
}

.notches i {
  flex: 1;
  background: var(--rule);
  transition: background 0.4s;
}

.notches .filled { background: var(--leaf); }

/* The picture stays in sight while the player bargains, if the window has room for that. */
@media (min-height: 640px) {
  html:has(.garden) { scroll-padding-top: calc(clamp(170px, min(37vh, 42vw), 400px) + 140px); }

  .garden {
    position: sticky;
    z-index: 2;
    top: 6px;
  }
}

@media (max-width: 900px) {
  .controls {
    grid-template-columns: minmax(0, 1fr) auto;
    gap: 2px 10px;
    padding: 4px 10px 8px;
    font-size: 0.9rem;
  }

  .teller {
    grid-area: 1 / 1 / 2 / 3;
    min-height: 3.9em;
    font-size: 1rem;
  }

  .pull {
    min-height: 44px;
    font-size: 1.15rem;
  }
}
