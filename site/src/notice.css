.notice {
  display: flex;
  align-items: center;
  margin-bottom: 0.45rem;
  padding: 0.35rem 0 0.35rem 0.6rem;
  border: 2px solid #a3271e;
  border-radius: 0.4rem;
  background: #fff1ec;
}

p { flex: 1; margin: 0; font-size: 1rem; line-height: 1.2 }
button { min-width: 2.6rem; min-height: 2.6rem }
