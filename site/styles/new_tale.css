.new-tale,
dialog.confirm {
  border: 2px solid var(--ink);
  background: var(--page);
  color: var(--ink);
}

.new-tale h2 {
  font-size: 1.6rem;
  font-style: italic;
}

.readers,
.sizes {
  display: grid;
  grid-auto-columns: minmax(0, 1fr);
  grid-auto-flow: column;
  gap: 10px;
}

.sizes label {
  display: flex;
  flex-direction: column;
  align-items: center;
  justify-content: end;
  gap: 2px;
  padding: 8px 2px;
  border: 2px solid var(--rule);
  border-radius: 14px;
  cursor: pointer;
}

.sizes label:has(:checked) {
  border-color: var(--turnip);
  background: #fbeef7;
}

/* The list shares the number's row, so that Begin stays in sight on a phone. */
.who-comes {
  display: grid;
  grid-template-columns: max-content minmax(0, 1fr);
  column-gap: 10px;
}

.who-comes input {
  width: 0;
  min-width: 100%;
}

.who-comes small { grid-column: 1 / -1; }

.new-tale footer p {
  flex-basis: 100%;
  margin: 0;
  color: var(--turnip);
}

/* A phone has room for all of the form and its messages, but only if they're set close. */
@media (max-width: 480px) {
  .new-tale {
    max-height: calc(100% - 16px);
    padding-block: 12px 0;
    scroll-padding-bottom: 170px;
  }

  .new-tale > :not(form) { margin-block: 0 6px; }
  .new-tale form { gap: 8px; }
  .sizes label { padding-block: 4px; }
  .sizes svg { zoom: 0.5; }

  /* On a shorter screen, or in a wider font, the rest scrolls behind the buttons. */
  .new-tale footer {
    position: sticky;
    bottom: 0;
    padding-block: 8px 12px;
    background: var(--page);
  }
}
