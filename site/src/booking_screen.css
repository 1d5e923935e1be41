.booking {
  display: grid; overflow: hidden; border: 1px solid var(--border); border-radius: 20px;
  background: var(--card); box-shadow: 0 12px 40px -20px rgb(30 35 110 / 0.35);
}

.intro {
  display: grid; gap: 0.6rem; align-content: start; padding: 1.25rem;
  background: linear-gradient(160deg, #4553c9, #262c78); color: white;
}
.intro h1 { margin: 0; color: inherit }
.team { font-weight: 600; opacity: 0.85 }
ul { display: flex; flex-wrap: wrap; gap: 0.6rem 1.25rem; margin: 0; padding: 0; list-style: none }
li { display: flex; align-items: center; gap: 0.6rem; margin: 0 }

.choices { display: grid; min-width: 0; padding: 1rem }
.picked { display: flex; align-items: start; justify-content: space-between; gap: 1rem }

@media (min-width: 62rem) {
  .booking { grid-template-columns: 19rem minmax(0, 1fr); min-height: 31rem; margin-top: 2rem }
  .intro, .choices { padding: 2rem }
  .intro h1 { font-size: 2rem }
  ul { flex-direction: column; margin-top: 1.5rem }
}
