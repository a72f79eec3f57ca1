.aside,
.pastime,
.offers > span {
  color: var(--faded-ink);
  font-size: 0.92rem;
  font-style: italic;
}

.cards,
.how-to-play {
  display: grid;
  grid-template-columns: repeat(auto-fill, minmax(min(100%, 15.5rem), 1fr));
  gap: 10px;
  margin: 0;
  padding: 0;
}

.cards.roomy { grid-template-columns: repeat(auto-fill, minmax(min(100%, 18rem), 1fr)); }

.how-to-play li {
  display: grid;
  place-content: start center;
  justify-items: center;
  margin: 0;
  padding: 16px 20px;
  border: 2px dashed var(--rule);
  border-radius: 14px;
  line-height: 1.35;
  text-align: center;
  text-wrap: balance;
}

.how-to-play :is(.portrait, .prop-icon) {
  width: 96px;
  height: 96px;
}

.how-to-play b {
  margin: 8px 0 2px;
  font-size: 1.2rem;
}

.helper {
  display: flex;
  flex-direction: column;
  gap: 6px;
  padding: 8px;
  border: 2px solid var(--rule);
  border-radius: 14px;
  background: var(--page);
  line-height: 1.2;
  animation: appear 0.3s ease-out;
}

.helper.joined { border-color: #7db35f; }
.helper.cross { border-color: var(--temper); }
.helper.cross .portrait { background: #f8d9cf; }

.helper header {
  display: flex;
  align-items: center;
  gap: 6px;
}

.helper .portrait { width: 50px; }

.helper hgroup {
  flex: 1;
  gap: 0;
}

.helper h3 {
  margin: 0;
  font-size: 1rem;
  line-height: 1.1;
}

.helper hgroup p {
  margin: 0;
  color: var(--faded-ink);
  font-size: 0.85rem;
}

.ask {
  padding-inline: 1.1em;
  border: 2px solid var(--turnip);
  border-radius: 20px;
  background: #fbeef7;
  color: var(--turnip);
  font-size: 1rem;
  font-weight: 700;
}

.pastime {
  margin: 0;
  padding: 4px 6px 8px;
  font-size: 1rem;
}

.moves { display: flex; }

@media (min-width: 600px) {
  .moves button {
    width: 28px;
    min-width: 0;
  }
}

.demands {
  display: grid;
  gap: 3px;
  margin: 0 0 auto;
  padding: 0;
  font-size: 0.94rem;
}

.demands li {
  display: flex;
  align-items: center;
  justify-content: space-between;
  gap: 6px;
  margin: 0;
  padding: 5px 8px;
  border-radius: 3px 10px 10px;
  background: #f6ecd6;
}

.demands q { max-width: calc(100% - 24px); }
.demands span { color: var(--leaf); }

.demands .broken,
.demands .broken span {
  background: var(--temper);
  color: white;
}

.demands .hugged { background: #fde3dc; }
.demands .sharing:not(.broken) { background: #e1edf8; }
.demands .sharing .portrait { width: 30px; }
.demands .sharing q { flex: 1; }

/* The words keep their width whatever is beside them, so that no button moves under a finger. */
.demands li:has(.tile) { padding: 3px 3px 3px 8px; }

.demands li:has(.tile) q {
  width: calc(100% - 80px);
  margin-right: auto;
}

.demands li:has(.tile) > span .prop-icon { width: 22px; }

.hugged-mark {
  align-self: end;
  margin: 0 -4px -4px -30px;
}

.offers {
  display: grid;
  grid-template-columns: 3.3rem minmax(0, 1fr);
  align-items: center;
  gap: 4px 6px;
}

.offers > span {
  font-size: 0.82rem;
  line-height: 1;
  text-align: right;
}

.offer {
  display: flex;
  gap: 4px;
}

.offers button {
  flex: 1;
  min-width: 0;
  justify-content: start;
  gap: 6px;
  height: auto;
  min-height: 40px;
  padding: 2px 6px;
  border: 1px solid #c9b48f;
  background: white;
  color: var(--ink);
  font-size: 0.94rem;
  line-height: 1.05;
  text-align: left;
  white-space: normal;
}

.offers button:hover { background: #f3f9e9; }

.offers button[aria-pressed="true"] {
  border-color: var(--leaf);
  background: #dff0cb;
  box-shadow: inset 0 0 0 1px var(--leaf);
}

.offers small {
  display: block;
  color: var(--temper);
  font-size: 0.76rem;
}

/* A small button with a picture above its word. */
.helper .tile {
  flex: none;
  flex-direction: column;
  justify-content: center;
  gap: 0;
  width: 46px;
  height: auto;
  min-height: 46px;
  padding: 1px;
  font-size: 0.76rem;
  line-height: 1;
  text-align: center;
  white-space: normal;
}

.demands .tile {
  border: 1px solid #c9b48f;
  background: white;
  color: var(--ink);
}

.prop-icon {
  flex: none;
  width: 28px;
  height: 28px;
}
