.record-buttons { display: flex; flex-wrap: wrap; gap: 0.5rem }

@media print {
  .record-buttons { display: none }
}
