.hint {
  margin: 8px 0 0;
  padding: 5px 10px;
  border-radius: 8px;
  background: #ffd95e22;
  color: #ffe9a6;
  font-size: 0.85rem;
}
