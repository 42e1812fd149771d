.diagram { display: block; width: 100%; user-select: none; print-color-adjust: exact }
