.border-box {
  display: flex;
  align-items: center;
  gap: 0.1rem 0.35rem;
  padding: 0.3rem 0.5rem;
  border-radius: 0.7rem;
  background: #d3e5bb;
  font-size: 0.85rem;
  white-space: nowrap;
  cursor: pointer;
}
.border-box input { margin: 0 }
.border-box:has(:checked) { background: white; box-shadow: 0 2px 0 #00000022 }
@container (width < 32rem) { .border-box { flex-direction: column; font-size: 0.7rem } }

.feature-box { margin-top: 0.35rem; font-size: 0.9rem }
