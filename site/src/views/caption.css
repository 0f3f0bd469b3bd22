.caption { max-width: none; margin: 0; color: var(--pen); font: italic 1.15rem / 1.3 var(--font-heading); text-align: center }

/* There's always room for the longest caption, so the flowers never move under the scissors. */
@media (width < 1020px) { .caption { min-height: 2lh } }
@media (width < 700px), (width < 1020px) and (height < 560px) { .caption { min-height: 3lh; font-size: 1rem } }
