.caller {
  display: flex;
  align-items: center;
  gap: 10px;
  padding: 8px 12px;
  font-size: 0.8125rem;
  line-height: 1.35;
  background: #e7eef6;
  border-radius: var(--radius);
}
.caller p { flex: 1 }
button { flex: none; color: #fff; background: var(--theirs) }

.help { display: grid; gap: 4px; background: #fbe3d9 }
.help button { background: var(--ours) }
ul { padding: 0; list-style: none }
li { display: flex; align-items: center; justify-content: space-between; gap: 8px; margin: 0; padding: 2px 0; border-top: 1px solid #0001 }
