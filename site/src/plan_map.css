.occupant {
  display: -webkit-box;
  overflow: hidden;
  line-height: 1.2;
  overflow-wrap: anywhere;
  -webkit-box-orient: vertical;
  -webkit-line-clamp: 2;
}

.marker {
  display: flex;
  align-items: center;
  gap: 0.1rem;
  padding: 0.1rem 0.45rem;
  border: 2px solid white;
  border-radius: 1rem;
  background: #b03a1e;
  color: white;
  font-size: clamp(0.75rem, 2.3cqi, 0.95rem);
  font-weight: 700;
}
