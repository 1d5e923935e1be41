.brand { min-width: 0 }
.brand span { overflow: hidden; text-overflow: ellipsis; white-space: nowrap }
nav, header > .row { flex-shrink: 0 }

/* A manager's seven links need the room. */
@media (max-width: 68rem) {
  .user-name { display: none }
}

@media (48rem < width <= 60rem) {
  nav:has(> :nth-child(7)) :global(svg) { display: none }
}
