.scene {
  container-type: size;
  overflow: clip;
  background: linear-gradient(
    color-mix(in oklab, #bfe1ee, #d8b4d4 calc(var(--daytime) * 100%)),
    color-mix(in oklab, #f2f7e4, #ffd59a calc(var(--daytime) * 100%)) 65%
  );
}

/* --unit is one unit of the drawings. It shrinks as the line grows, so that everyone fits.
   Names stop shrinking at 10px. Once a place is too narrow for one, --crowded jumps from 0 to 1px,
   and they take turns on two rows, with more earth under the drawings to hold them. */
.stage {
  --fitted-unit: min(100cqh / 380, 100cqw / (var(--people) * 100 + 380));
  --crowded: clamp(0px, (56px - 100 * var(--fitted-unit)) * 10000, 1px);
  --unit: min(var(--fitted-unit), (100cqh - 66 * var(--crowded)) / 290);
  --more-earth: max(0px, 66 * var(--crowded) - 90 * var(--unit));
  --lean: 6deg;
  position: relative;
  isolation: isolate;
  display: flex;
  align-items: flex-end;
  justify-content: center;
  height: 100%;
  padding: 0 0 var(--more-earth) calc(80 * var(--unit));
  box-shadow: inset 0 calc(-1px - var(--more-earth)) #77523c;
}

.stage svg {
  display: block;
  max-width: none;
  overflow: visible;
}

/* This is what cuts a treat in half. */
.stage .half svg { overflow: hidden; }

.backdrop {
  position: absolute;
  z-index: -2;
  bottom: var(--more-earth);
  left: calc(50% - 1400 * var(--unit));
  width: calc(2800 * var(--unit));
}

.sun { transition: transform 1.5s; }

.bed {
  z-index: -1;
  flex: none;
  width: calc(280 * var(--unit));
}

.stage .helpers {
  display: flex;
  flex-flow: row nowrap;
  gap: 0;
  margin: 0;
  padding: 0;
  list-style: none;
}

.helpers .sortable-row {
  position: relative;
  flex: none;
  padding: 0;
  border: 0;
  background: none;
  box-shadow: none;
}

/* Those who fall over land behind whoever is still standing. */
.helpers li:has(.sulker) { z-index: 1; }

/* The whole figure is the handle, so that a small finger can't miss it. */
.helpers .sortable-handle {
  position: absolute;
  z-index: 1;
  inset: 0;
  width: 100%;
  min-width: 0;
  height: calc(100% + var(--more-earth));
  margin: 0;
  padding: calc(316 * var(--unit) + var(--more-earth) - 12px) calc(50 * var(--unit) - 9px)
    calc(4 * var(--unit));
  overflow: hidden;
  color: #d9bfa5;
}

.helpers .sortable-handle:is(:hover, :focus-visible) { background-color: #fff3; }

.place {
  position: relative;
  flex: none;
  width: calc(100 * var(--unit));
  height: calc(320 * var(--unit));
}

.place svg { pointer-events: none; }

.tag {
  width: min-content;
  min-width: 76%;
  max-width: calc(100% + min(100%, 100 * var(--crowded)) - 4px);
  margin: calc(15 * var(--unit) - 2 * var(--crowded)) 0 0 50%;
  translate: -50%;
  padding: 0 0.1em;
  border-radius: 0.4em;
  color: var(--page);
  font-size: max(10px, 18 * var(--unit));
}

/* A reader's name may have any number of words, so it doesn't get a line for each. */
.stage > .place .tag { width: max-content; }

.lower .tag { margin-top: calc(15 * var(--unit) + 23 * var(--crowded)); }

/* A thread leads down between the upper names to a lower one. */
.place.lower::after {
  content: "";
  position: absolute;
  top: calc(245 * var(--unit));
  left: calc(50% - 0.5px);
  width: 1px;
  height: calc(21 * var(--crowded));
  background: #b79a80;
}

.tag.cross { background: var(--temper); }

.reciting .tag {
  background: #fde9a9;
  color: var(--ink);
}

.place.reciting svg { animation: hop 0.45s 2; }

.noise {
  position: absolute;
  top: 2%;
  left: 50%;
  translate: -50%;
  rotate: -4deg;
  color: var(--turnip);
  font-size: max(22px, 54 * var(--unit));
  font-style: italic;
  font-weight: 700;
  line-height: 1.1;
  pointer-events: none;
  animation: appear 0.35s cubic-bezier(0.3, 1.8, 0.6, 1);
}

/* Over the parent and the child, it can't cover a shared treat. */
.stage:has(.half) .noise { left: calc(50% + (50 * var(--people) - 200) * var(--unit)); }

/* Everyone leans by the same angle from the ground, so hands stay on the coats that they hold. */
.lean { transform: skewX(var(--lean)); }
.lean .head { transform: skewX(calc(-1 * var(--lean))) rotate(calc(-1 * var(--lean))); }
.sulker .head { animation: shake-head 2.4s infinite; }

[data-phase="heaving"] .lean { animation: heave 0.5s ease-in-out infinite; }
[data-phase="heaving"] .lean .head { animation: keep-upright 0.5s ease-in-out infinite; }
[data-phase="heaving"] .turnip { animation: budge 0.5s ease-in-out infinite; }

[data-phase="tumbled"],
[data-phase="pulled_up"] { --lean: 0deg; }

:is([data-phase="tumbled"], [data-phase="pulled_up"]) .puller {
  transform: translate(34px, -14px) rotate(-44deg);
  animation: from-rest 0.5s cubic-bezier(0.4, 1.6, 0.6, 1);
}

[data-phase="pulled_up"] .turnip {
  transform: translate(-24px, -118px) rotate(-58deg) scale(0.92);
  animation: from-rest 0.7s cubic-bezier(0.2, 1.7, 0.5, 1);
}

@keyframes from-rest { from { transform: none; } }
@keyframes hop { 50% { translate: 0 -7%; } }
@keyframes heave { 60% { transform: skewX(22deg); } }
@keyframes keep-upright { 60% { transform: skewX(-22deg) rotate(-22deg); } }
@keyframes budge { 60% { transform: translateY(-5px) rotate(-2deg); } }
@keyframes appear { from { scale: 0.4; opacity: 0; } }

@keyframes shake-head {
  0%, 40% { rotate: 0deg; }
  10%, 30% { rotate: -8deg; }
  20% { rotate: 8deg; }
}
