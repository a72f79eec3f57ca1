.book {
  max-width: 1000px;
  margin: 0 auto;
  outline: none;
}

.leaf {
  overflow: clip;
  padding-bottom: 18px;
  border: 2px solid var(--ink);
  border-radius: 6px 18px 18px 6px;
  background: var(--page);
  box-shadow: 4px 4px 0 -1px var(--page), 4px 4px 0 var(--ink), 8px 8px 0 var(--turnip);
}

.feast {
  display: block;
  width: 100%;
}

.leaf .guests {
  columns: 21rem 2;
  margin: 0;
  padding: 16px clamp(12px, 3vw, 36px) 0;
  list-style: none;
  line-height: 1.35;
}

.guests li { margin: 0 0 3px; }
.leaf li { break-inside: avoid; }
.guests b { color: var(--turnip); }

.leaf .moral,
.leaf h2 {
  margin: 10px 20px 0;
  font-style: italic;
  line-height: 1.25;
  text-align: center;
  text-wrap: balance;
}

.moral { font-size: 1.2rem; }
.leaf h2 { font-size: 1.6rem; }
