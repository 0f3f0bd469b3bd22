p { display: grid; margin: 0 0 5px; color: var(--muted-foreground); font-size: .8rem; line-height: 1.15 }
p span { grid-area: 1 / 1 }
.unsaid { visibility: hidden }

.garments { display: flex }
.garment { display: grid; justify-items: center; align-content: start; font-size: .8rem; line-height: 1.1 }

/* A garment's buttons are in two rows, and each is 1em across. site/layouts.css sets that size. */
.patches { display: flex; flex-wrap: wrap; justify-content: center }
button { display: grid; place-content: center; width: 1em; height: 1em; min-height: 0; padding: .12em 0 0; font-size: inherit }
.blot { width: .68em; height: .68em; border: 1.5px solid var(--pen); border-radius: 0 50% 50%; rotate: 45deg; transition: background-color .4s }
