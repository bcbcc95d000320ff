@media print { button, .cost { display: none } }
