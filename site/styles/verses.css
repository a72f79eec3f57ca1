.verses {
  margin: 0;
  padding: 0;
  list-style: none;
  line-height: 1.3;
}

.refrain .verses {
  padding: 8px;
  border: 1px solid var(--rule);
  border-radius: 14px;
  background: var(--page);
  font-size: 1rem;
}

.verses li {
  display: flex;
  align-items: center;
  gap: 10px;
  margin: 0;
  padding: 0.3em 6px;
  border-radius: 10px;
}

.verses .reciting { background: #fde9a9; }
.verses .portrait { width: 38px; }
.verses p { margin: 0; }
.verses span { display: block; }

.verses b,
.teller b { color: var(--turnip); }

.verses .couplet {
  padding-left: 54px;
  font-style: italic;
  font-weight: 700;
}
