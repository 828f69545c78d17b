title,work_id
별빛 산책,
Night Medley,
첫눈,
첫눈,W5
Neon Tide,
