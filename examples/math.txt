# Math and Science
1. Is 3¼ cups more than 3½ cups?
2. A tile is 2⁵⁄₁₆ in². Find √16 × 10⁻³.
3. Name H₂O, Ca²⁺ and SO₄²⁻.
