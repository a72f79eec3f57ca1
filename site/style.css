@import "stet/look";
@import "./styles/scene.css";
@import "./styles/field.css";
@import "./styles/cards.css";
@import "./styles/verses.css";
@import "./styles/book.css";
@import "./styles/new_tale.css";

@palette { color: #8e3b76; gray: warm }

:root {
  --ink: #43302b;
  --faded-ink: #75605a;
  --paper: #fbf3e2;
  --page: #fffcf4;
  --rule: #e4d3b4;
  --turnip: #8e3b76;
  --leaf: #3d7334;
  --temper: #b5352a;
  --font-sans: "Iowan Old Style", "Palatino Linotype", Palatino, Georgia, "Liberation Serif", serif;
  --font-heading: var(--font-sans);
  --font-size: 17px;
  --radius: 12px;
}

html,
body,
.sheet {
  background: var(--paper);
  color: var(--ink);
}

/* Every picture is drawn with the same pen. */
.drawing {
  stroke: var(--ink);
  stroke-width: 2.2;
  stroke-linecap: round;
  stroke-linejoin: round;
}

/* A name in a picture has two lines, and then an ellipsis, which only a reader's can reach. */
.name {
  display: -webkit-box;
  -webkit-box-orient: vertical;
  -webkit-line-clamp: 2;
  overflow: hidden;
  overflow-wrap: break-word;
  font-weight: 700;
  line-height: 1.15;
  text-align: center;
}

.portrait {
  flex: none;
  border-radius: 50%;
  background: #e3edd2;
}

.sheet {
  max-width: 1400px;
  margin: 0 auto;
  padding: 0 24px 48px;
}

/* A reader's name may be wider than a phone, and has to be whole wherever it's in the words. */
.teller,
.demands,
.verses,
.guests,
.caption,
.cover { overflow-wrap: anywhere; }

.masthead {
  display: flex;
  align-items: center;
  gap: 8px;
  padding: 10px 0;
}

.masthead h1 {
  margin: 0 auto 0 0;
  font-size: clamp(1.15rem, 3.4vw, 2rem);
  line-height: 1.1;
}

.masthead button,
.actions button:not(.primary) {
  min-height: 38px;
  border: 1px solid #c9b48f;
  border-radius: 20px;
  background: var(--page);
  color: var(--ink);
}

.masthead button[aria-pressed="true"] { background: #fde9a9; }

h1 em {
  color: var(--turnip);
}

.spread {
  display: grid;
  grid-template-columns: minmax(0, 1fr) minmax(0, 34%);
  align-items: start;
  gap: 24px;
  margin-top: 14px;
}

.spread > section > header {
  display: flex;
  align-items: center;
  justify-content: space-between;
  flex-wrap: wrap;
  gap: 0 12px;
  min-height: 36px;
  margin-bottom: 6px;
}

.spread h2 {
  margin: 0;
  font-size: 1.25rem;
  font-style: italic;
}

@media (max-width: 900px) {
  .sheet { padding-inline: 10px; }
  .spread { grid-template-columns: minmax(0, 1fr); }
}

@media (prefers-reduced-motion: reduce) {
  * {
    animation: none !important;
    transition: none !important;
  }
}
