/* The father's parents are cool and the mother's are warm. Each pair has a dark and a light color,
   so that they differ for people who can't tell the hues apart. */
.fathers_father { --tone: #2c5fc4; --on-tone: #fff }
.fathers_mother { --tone: #4cc7b8; --on-tone: #06302b }
.mothers_father { --tone: #f5ac35; --on-tone: #3b2500 }
.mothers_mother { --tone: #c93563; --on-tone: #fff }

.paternal { --tone: linear-gradient(90deg, #2c5fc4 50%, #4cc7b8 50%) }
.maternal { --tone: linear-gradient(90deg, #f5ac35 50%, #c93563 50%) }

/* The weaker the reason for a color, the less of it there is. */
.painted {
  background: var(--tone);
  color: var(--on-tone);
}

.forced {
  background: color-mix(in srgb, var(--tone) 50%, var(--card));
  box-shadow: inset 0 0 0 2px var(--tone);
}

.likely {
  background: repeating-linear-gradient(
    135deg,
    color-mix(in srgb, var(--tone) 42%, var(--card)) 0 4px,
    color-mix(in srgb, var(--tone) 16%, var(--card)) 4px 8px
  );
}

.guessed {
  background: radial-gradient(color-mix(in srgb, var(--tone) 65%, var(--card)) 1px, transparent 1.6px)
    50% 0 / 6px 6px color-mix(in srgb, var(--tone) 7%, var(--card));
  font-style: italic;
}

.open {
  background: var(--well);
}

.sample {
  display: inline-block;
  flex: none;
  position: relative;
  width: 1.5rem;
  height: 1rem;
  border-radius: 4px;
}

/* Matches are gray, which leaves color to mean a grandparent. */
.match-both { background: light-dark(#4a443e, #d6cec4); color: var(--card) }
.match-one { background: light-dark(#c9c1b6, #625a51) }
.match-neither { box-shadow: inset 0 0 0 1px light-dark(#c9c1b6, #625a51); color: var(--muted-foreground) }
.match-unknown { background: var(--well); color: var(--muted-foreground) }
