.book {
  max-width: 1000px;
  margin: 0 auto;
  outline: none;
}

.leaf {
  overflow: clip;
  padding-bottom: 18px;
  border: 2px solid var(--ink);
  border-radius: 6px 18px 18px 6px;
  background: var(--page);
  box-shadow: 4px 4px 0 -1px var(--page), 4px 4px 0 var(--ink), 8px 8px 0 var(--turnip);
}

.feast {
  container-type: inline-size;
  position: relative;
}

.feast svg {
  display: block;
  width: 100%;
}

.more-cloth { display: none; }

/* --x and --y are a seat's place in the drawing, and its card may reach this far to either side. */
.place-card {
  --unit: calc(100cqw / 1240);
  --reach: calc(var(--seat-width) / 2);
  position: absolute;
  top: calc((var(--y) + 45) * var(--unit));
  right: calc(max(0, 620 - var(--x) - var(--reach)) * var(--unit) + 2px);
  left: calc(max(0, 620 + var(--x) - var(--reach)) * var(--unit) + 2px);
  font-size: max(10px, 16 * var(--unit));
}

/* The cards take turns on two rows, and the dishes move down a deeper table to make room. */
@container (width < 660px) {
  .feast svg { aspect-ratio: 1240 / 740; }
  .more-cloth { display: inline; }
  .dishes { transform: translateY(200px); }
  .place-card { --reach: var(--seat-width); }

  .place-card:nth-of-type(even) {
    --drop: calc(2.4em + 34 * var(--unit));
    padding-top: var(--drop);
    background: linear-gradient(#c9b48f 0 0) top / 1px var(--drop) no-repeat;
  }
}

.leaf .guests,
.leaf .verses {
  columns: 21rem 2;
  margin: 0;
  padding: 16px clamp(12px, 3vw, 36px) 0;
  list-style: none;
  line-height: 1.35;
}

.guests li { margin: 0 0 3px; }
.leaf li { break-inside: avoid; }
.guests b { color: var(--turnip); }

.leaf .caption,
.leaf h2 {
  margin: 10px 20px 0;
  font-style: italic;
  line-height: 1.25;
  text-align: center;
  text-wrap: balance;
}

.caption {
  font-size: 1.2rem;
  white-space: pre-line;
}

.closing span:nth-child(2)::after { content: "\A"; }

@media (max-width: 600px) {
  .closing span { display: block; }
}

.leaf h2 { font-size: 1.6rem; }

.caption.reciting,
.guests .reciting {
  border-radius: 6px;
  background: #fde9a9;
}

.leaf .scene {
  width: 100%;
  min-height: 170px;
  aspect-ratio: 3;
}

.book .actions {
  flex-wrap: wrap;
  justify-content: center;
  margin-bottom: 10px;
}

.book nav {
  display: flex;
  align-items: center;
  gap: 12px;
}

.book nav .primary {
  width: 10rem;
  min-height: 38px;
  border-radius: 20px;
}

.cover {
  display: grid;
  justify-items: center;
  gap: 14px;
  margin-bottom: 18px;
  padding: 14px 10px 24px;
  border-left: 22px solid var(--turnip);
  background: #4b8a7c;
}

.leaf .cover h2 {
  color: var(--page);
  font-size: clamp(1.7rem, 5vw, 3.2rem);
}

.cover-picture { width: min(100%, 620px); }

.faces {
  display: flex;
  flex-wrap: wrap;
  justify-content: center;
  gap: 8px;
}

.faces .portrait { width: clamp(52px, 8vw, 78px); }

@media (min-width: 740px) {
  .book nav { margin-left: auto; }
}

@media (max-width: 480px) {
  .book .actions > button {
    padding-inline: 10px;
    font-size: 0.85rem;
  }
}

@media screen {
  .leaf:not(.open) { display: none; }

  .leaf.open {
    transform-origin: left;
    animation: turn-page 0.35s ease-out;
  }
}

@keyframes turn-page { from { transform: perspective(2400px) rotateY(24deg); opacity: 0.3; } }

@page book { size: portrait; }

@media print {
  .book { page: book; }

  html,
  body,
  body .sheet { background: none; }

  body .sheet { padding-bottom: 0; }

  .sheet .masthead,
  .sheet .actions { display: none; }

  .leaf {
    break-inside: avoid;
    box-shadow: none;
    print-color-adjust: exact;
  }

  .leaf + .leaf { break-before: page; }
  .leaf * { animation: none !important; }

  /* A line of seven or more gets smaller type, or its page might not fit a sheet. */
  .leaf:has(.couplet:nth-child(n + 8)) {
    font-size: 0.82rem;

    .caption { font-size: 1rem; }
  }
}
