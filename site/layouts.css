/* How the stone, the bench and the notebook share the window. Every size of window that they go by
   is here. The views' own sheets have what the four layouts start from:

     Wide      Over 1000px wide. The notebook is beside the stone.
     Stacked   Up to 1000px wide. The notebook is below, and the bench lies over the stone.
     Upright   Stacked, and up to 760px wide. The tray and the buttons go under the portrait.
     Sideways  Stacked, and up to 540px high. From 640px wide, the tray goes beside the rest.

   A small phone on its side is both upright and sideways, and then the later rule wins. The top bar
   wraps by itself (app.css), and the stone's rows shorten at `phone_width` (inscription.stet).

   The views' sheets come after this one, so a selector here names an ancestor to outrank them. */

/* Wide */
@media (width > 1000px) {
  main { --fill-up-to: 58rem }

  /* Its room is kept, or the bench would grow and shrink under a drag as the line came and went. */
  .bench .reasoning { min-height: 1lh; margin-top: 0.15rem }
}

/* Stacked */
@media (width <= 1000px) {
  body main { --fill-up-to: 0px; grid-template-columns: minmax(0, 1fr); gap: 1rem; padding-inline: 0.6rem }
  main hgroup h2 { font-size: 1.3rem }
  main hgroup p { font-size: 0.95rem }
  main .notebook { contain: none }

  /* The bench has to stay small, so long letters are cut short, and a splice has one line. */
  .bench .rubbing { max-width: calc(100% - 0.6rem); white-space: nowrap }
  .bench .held, .bench .held + .rubbing { max-width: calc(50% - 0.4rem) }
  .bench .reasoning { display: -webkit-box; -webkit-box-orient: vertical; -webkit-line-clamp: 2; overflow: hidden; font-size: 0.85rem; line-height: 1.2 }

  /* The words after these letters have to stay in view. */
  .bench .midway { display: inline-block; max-width: 7rem; overflow: clip; text-overflow: ellipsis; white-space: nowrap }
}

/* Stacked, with the height for the bench to stay in reach while a tall stone scrolls behind it */
@media (width <= 1000px) and (height > 480px) {
  main .bench { position: sticky; bottom: 0.4rem }
}

/* Upright or sideways */
@media (width <= 760px) or ((width <= 1000px) and (height <= 540px)) {
  .bench .commands { gap: 0.25rem }
  .bench .commands button { flex: auto; padding-inline: 0.3rem; font-size: 0.95rem }
  .bench .commands svg { display: none }
  .bench .rubbing { font-size: 1.1rem }
  .bench .tray button { padding-inline: 0.5rem; font-size: 0.95rem }
  .bench .tray small { font-size: 0.85rem }
}

/* Upright */
@media (width <= 760px) {
  main .bench {
    grid-template: "portrait remark" "tray tray" "commands commands" / 3.5rem minmax(0, 1fr);
    gap: 0.3rem 0.7rem;
    padding: 0.6rem;
  }

  .bench .remark { font-size: 1rem }
}

/* Upright, and so narrow that the notebook's line takes the room that the button's own row would need */
@media (width < 640px) {
  .bench .said:has(.reasoning:not(:empty)) + .tray:has(button) { flex-wrap: nowrap }
  .bench .tray button { flex: none }
}

/* Sideways */
@media (width <= 1000px) and (height <= 540px) {
  .bench .reasoning { -webkit-line-clamp: 1 }
  .bench .reasoning .ancient { word-break: break-all }
}

/* Sideways, with room for the tray beside the rest, which lets the bench stay in reach */
@media (640px <= width <= 1000px) and (320px < height <= 540px) {
  main .bench {
    position: sticky;
    bottom: 0.4rem;
    grid-template:
      "portrait remark tray" "portrait commands tray"
      / minmax(0, 5rem) minmax(21rem, 2fr) minmax(12rem, 1fr);
    gap: 0.2rem 0.7rem;
    padding: 0.4rem 0.6rem;
  }

  .bench .remark { font-size: 1rem }
}
