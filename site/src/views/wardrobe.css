p { display: grid; margin: 0 0 5px; color: var(--muted-foreground); font-size: .8rem; line-height: 1.15 }
p span { grid-area: 1 / 1 }
.unsaid { visibility: hidden }

.garments { display: flex; justify-content: space-between }
.garment { display: grid; justify-items: center; align-content: start; font-size: .8rem; line-height: 1.1 }

/* A garment's buttons are in two rows, and each is 1em across. */
.patches { display: flex; flex-wrap: wrap; justify-content: center; font-size: 24px }
button { display: grid; place-content: center; width: 1em; height: 1em; min-height: 0; padding: .12em 0 0; font-size: inherit }
.blot { width: .68em; height: .68em; border: 1.5px solid var(--pen); border-radius: 0 50% 50%; rotate: 45deg; transition: background-color .4s }

@media (width < 1020px) {
  .garments { justify-content: space-around }
  .patches { font-size: clamp(24px, 7.4vw, 36px) }
}

@media (640px <= width < 1020px) and (height < 560px) {
  .patches { font-size: 26px }
}
