.mind { padding-top: .7rem }
.inside { display: grid; grid-template-columns: minmax(0, 1fr); gap: .4rem; padding: .5rem 0 0 }
.readiness { display: flex; align-items: center; justify-content: space-between; gap: .5rem }
.readiness button { flex: none }
.fluff { max-width: 22rem; margin: 3.5rem auto; color: var(--muted-foreground); text-align: center }
