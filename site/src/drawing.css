.plank {
  position: relative;
  display: flex;
  align-items: center;
  min-width: 3px;
  height: var(--plank-height, 1.5rem);
  border-radius: 2px;
  color: #2b1a0b;
  background-image: var(--grain);
  box-shadow: inset 0 0 0 1px #3d240c59;
  print-color-adjust: exact;
}

/* A reserved board has its far end painted, as it would in a timber yard. */
.painted::after {
  content: "";
  position: absolute;
  inset: 0 -6px 0 auto;
  width: 6px;
  border-radius: 0 2px 2px 0;
  background: var(--reserved);
}
