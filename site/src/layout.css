.brand { min-width: 0 }
.brand span { overflow: hidden; text-overflow: ellipsis; white-space: nowrap }
nav, header > .row { flex-shrink: 0 }

/* A manager's six links need the room. */
@media (max-width: 68rem) {
  .user-name { display: none }
}
