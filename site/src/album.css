.photos {
  display: grid;
  grid-template-columns: repeat(auto-fill, minmax(min(12rem, 44%), 1fr));
  gap: 1.1rem;
  padding: 0.5rem;
}

/* The button lies over its photo and doesn't hold it, so a screen reader still finds the caption. */
.mount { position: relative }
.mount button { position: absolute; inset: 0; width: 100%; background: none; cursor: zoom-in }
.mount:hover { scale: 1.03 }

#totals, #thimbles { margin: 0 }
#thimbles { padding: 0.1rem 0.7rem; border-radius: 1rem; background: #f8e3a3 }
