# cyclo

Factors huge powers plus or minus one, by first separating their cyclotomic pieces.
