Checked for
stream on 2027-02-14
keep from 2027-02-14 to 2027-12-31
offer from 2027-02-14, with no end

Clearance
#  song          work  stream   keep     offer    countries
1  별빛 산책     W1    cleared  cleared  ask      KR JP
1  별빛 산책     W1    cleared  ask      ask      US
2  Night Medley  W4    cleared  ask      ask      KR JP
2  Night Medley  W4    ask      ask      ask      US
3  첫눈          ?     review   review   review   KR JP US
4  첫눈          W5    cleared  cleared  cleared  KR JP US
5  Neon Tide     W7    review   review   review   KR JP US

For a person to decide
3. 첫눈
  The title could mean more than one work. To choose one, put its title and work_id in the list:
    W5: 첫눈, by 김서연
    W6: 첫 눈 (First Snow), by 박도윤
5. Neon Tide
  Neon Tide (W7) is overclaimed: its shares total 120%.

Owners still to be asked
Aoi Publishing (O2), license@aoi.example
  1/3 of 별빛 산책 (W1), for songs 1, 2
    keep in US (first unlicensed on 2027-07-01)
    offer in KR JP US (first unlicensed on 2027-02-14)
Dana Reyes (O3), dana@reyes.example
  12.5% of Paper Moon Radio (W2), for song 2
    stream in US (first unlicensed on 2027-02-14)
    keep in KR JP US (first unlicensed on 2027-02-14)
    offer in KR JP US (first unlicensed on 2027-02-14)
