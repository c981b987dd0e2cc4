@import "stet/look";

@palette { color: #2f4b8f }

:root { --font-heading: "Iowan Old Style", Charter, Georgia, serif }

/* Forms */
.settings { max-width: 44rem }
.fields { display: grid; grid-template-columns: repeat(auto-fit, minmax(8.5rem, 1fr)); gap: 1rem; align-items: start }
.landmark-fields { display: grid; grid-template-columns: 7rem 1fr auto; gap: .5rem; align-items: start }
.landmark-fields input { width: 100% }
.account-links { --gap: 0; flex-wrap: nowrap }

/* Signing in, under a night sky and over the sea and the sand. */
.shore {
  min-height: 100dvh;
  display: grid;
  place-items: center;
  padding: 1rem;
  background:
    radial-gradient(circle at 82% 14%, #fdf6dc 0 2.2rem, #fdf6dc30 2.3rem, transparent 10rem),
    radial-gradient(130% 26% at 35% 100%, #6b6150 0 88%, #cfdcea 89.5%, #3c5c8a 92%, transparent 100%),
    linear-gradient(#080f26, #25376b 58%, #10214a 58%, #1b3866);
}
.emblem { width: 2.75rem; height: 2.75rem; color: var(--primary-text) }
.sign-in { width: 100%; max-width: 24rem; margin-inline: auto }
.signed-out { visibility: hidden }
.sign-in-again { width: 26rem; border: 0; background: none; box-shadow: none }
.sign-in-again[open] { display: grid; gap: 1rem }
.sign-in-again > .row { order: -1 }
.sign-in-again::backdrop { background: var(--background) }
fieldset[name=code] { display: contents }
