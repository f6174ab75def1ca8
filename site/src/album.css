.photos {
  display: grid;
  grid-template-columns: repeat(auto-fill, minmax(min(12rem, 44%), 1fr));
  gap: 1.1rem;
  padding: 0.5rem;
}

#totals { margin: 0 }
