.recalling {
  position: absolute;
  inset: 0 0 auto;
  display: flex;
  align-items: center;
  justify-content: space-between;
  gap: 8px;
  padding: 6px 8px 6px 14px;
  font: italic clamp(0.8rem, 2.4vw, 1.1rem) / 1.1 var(--font-heading);
  color: #fff;
  background: #1b2c52d9;
}
button { flex: none; font-family: var(--font-sans); font-style: normal }
