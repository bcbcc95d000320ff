GŠ[5$…ø+¤—‰ô&[º»¥pÖå	ÀëD¬ŸœðK£U