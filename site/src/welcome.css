.welcome { display: grid; grid-template-columns: repeat(auto-fit, minmax(min(20rem, 100%), 1fr)); gap: 2rem 4rem; align-content: center; align-items: center; max-width: 60rem; min-height: 100dvh; margin-inline: auto; padding: 1.5rem }
.welcome > .stack { text-align: center; text-wrap: balance; font-size: 1.1rem }
.welcome h1 { font-size: clamp(1.75rem, 6vw, 2.4rem) }
