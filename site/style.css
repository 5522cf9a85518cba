@import "stet/look";

/* Blue ink on paper. Amber is kept for what was unclear, and green for what's right. */
@palette { color: #2c4f9e; gray: warm }

:root {
  --font-size: 15px;
  --font-heading: Charter, "Iowan Old Style", Georgia, "Liberation Serif", serif;
  --wall: light-dark(#f6f2ea, #171513);
  --right: light-dark(#1b6e45, #6fd3a0);
  --right-wash: light-dark(#eaf6ef, #16291f);
  --amber: light-dark(#d98a0b, #e9ac45);
  --amber-wash: light-dark(#fff5d1, #332a12);
  --sheet-padding: clamp(1.1rem, 4vw, 2rem);
}

html, body { background: var(--wall) }
main { overflow-wrap: break-word }
h1 { font-size: 2rem }
main form, .alert, .alert p { max-width: none }
:is(.paper, .card) form > footer { margin-top: 0; padding-top: 0; border: 0 }
.alert.warning { border: 1px solid color-mix(in srgb, var(--amber) 45%, transparent) }
.byline { color: var(--muted-foreground); font-size: 0.85rem }
.reading { --gap: 1.5rem; width: 100%; max-width: 44rem; margin-inline: auto }
.person { display: inline-flex; align-items: center; gap: 0.6rem; vertical-align: middle }
.person .avatar { width: 1.75rem; height: 1.75rem; font-size: 0.7rem }
.person small { display: block; font-weight: 400 }
.track { height: 0.55rem; border-radius: 1rem; background: var(--muted); overflow: hidden }
.fill { height: 100%; border-radius: inherit; background: var(--bar, var(--primary)); print-color-adjust: exact }
.dotted { position: relative; display: flex }

.news-dot {
  position: absolute;
  inset: -0.2rem -0.3rem auto auto;
  width: 0.6rem;
  height: 0.6rem;
  border-radius: 50%;
  background: var(--primary);
  box-shadow: 0 0 0 2px var(--card);
  forced-color-adjust: none;
}

/* What anyone typed. Each line runs the way of its own first letter, as it does in a <bdi>. */
.typed, textarea, .draft dd { unicode-bidi: plaintext }
.written, dialog.confirm > p { white-space: pre-wrap }
.written > .typed { display: block }

/* It wraps even within a word, and so do the messages that quote it. */
.typed, bdi, .draft dd, dialog :is(h2, p), .alert p, .toast > span, #notices span, .field-error { overflow-wrap: anywhere }
:is(td, button) :is(.typed, bdi), .roster td { white-space: normal }
.shell > header { height: auto; min-height: 52px }
.shell > header .typed { max-width: min(24rem, 100vw - 40rem) }
select.typed { height: auto; padding-block: 0.25rem; white-space: normal }
td:has(> select.typed) { min-width: 0; max-width: 20rem }

/* A long text in one column mustn't squeeze an ordinary word in the next until it breaks. */
td > bdi { display: inline-block; min-width: 5.5rem }
td > .person { min-width: 8rem }

.eyebrow {
  display: flex;
  align-items: center;
  gap: 0.4rem;
  color: var(--muted-foreground);
  font-size: 0.75rem;
  font-weight: 600;
  letter-spacing: 0.06em;
  text-transform: uppercase;
}

/* A sheet of paper, with a pin at its top. */
.paper {
  position: relative;
  display: flex;
  flex-direction: column;
  gap: 0.5rem;
  padding: var(--sheet-padding);
  border: 1px solid var(--border);
  border-radius: 4px;
  background: var(--card);
  box-shadow: 0 1px 2px #0000000d, 0 10px 20px -14px #00000059;
  overflow-wrap: anywhere;
}

.paper :is(h1, h2, h3) { margin: 0.25rem 0 0; font-family: var(--font-heading) }

.paper::before {
  content: "";
  position: absolute;
  inset: -6px auto auto calc(50% - 7px);
  width: 14px;
  height: 14px;
  border-radius: 50%;
  background: radial-gradient(circle at 35% 30%, #ffffff99, transparent 45%), var(--pin, var(--primary));
  box-shadow: 0 2px 3px #00000055;
}

.paper:has(.badge.warning) { --pin: var(--amber) }
.refusal { gap: 1rem; width: min(30rem, 92%); margin: 10vh auto }
.refusal h1 { font-size: 1.4rem }

/* Signing in */
.lobby { max-width: 28rem; margin-inline: auto; padding-top: 12vh }

.lobby .brand {
  display: flex;
  align-items: center;
  justify-content: center;
  gap: 0.5rem;
  padding-bottom: 1rem;
  color: inherit;
  font: 700 1.5rem var(--font-heading);
  text-decoration: none;
}

.sign-in { gap: 1rem }
.signed-out { visibility: hidden }
.sign-in-again { width: 26rem; border: 0; background: none; box-shadow: none }
.sign-in-again[open] { display: grid; gap: 1rem }
.sign-in-again > .row { order: -1 }
.sign-in-again::backdrop { background: var(--wall) }
