.photos {
  display: grid;
  grid-template-columns: repeat(auto-fill, minmax(min(12rem, 44%), 1fr));
  gap: 1.1rem;
  padding: 0.5rem;
}

#totals, #thimbles { margin: 0 }
#thimbles { padding: 0.1rem 0.7rem; border-radius: 1rem; background: #f8e3a3 }
