You dangle a hook from a cloud, to lift weathervanes off the town below.

CARDS   Each has a compass point and a gust, as in NNE2. The gusts are the
        suits: 1 is a puff, 2 a breeze and 3 a gale. Follow suit if you can.
WIND    Each card swings the wind toward its own point, by as many points as
        its gust, even if that overshoots. If it's dead on or dead opposite,
        the wind swings clockwise.
TRICKS  Once everyone has played, the card closest to the final wind wins,
        whatever its suit. A tie goes to the earlier card. The winner hooks
        a vane that points with that wind, and leads the next trick.
CHAINS  Your new vane hangs below your others. But if it's within one point of
        any of them, it tangles with the highest of those. Both drop, along
        with every vane between. So some tricks are better lost.
SCORES  After nine tricks the chains are hauled up. The top vane scores 1, the
        next 2, and so on. There's a round for each player, and the highest
        total wins.
