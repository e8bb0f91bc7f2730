.onward { min-height: 42px; padding-inline: 20px; font-weight: 700; }

@media (max-width: 640px) {
  .onward { width: 100%; }
}
