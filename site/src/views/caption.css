/* Its size is set in site/layouts.css. */
.caption { max-width: none; margin: 0; color: var(--pen); font: italic var(--caption-size) / 1.3 var(--font-heading); text-align: center }
