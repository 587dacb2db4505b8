.notebook { display: grid; gap: 0.25rem }
.row { justify-content: center; gap: 0.25rem 0.9rem }
.danger { color: var(--destructive); font-weight: 600 }
