<svg xmlns="http://www.w3.org/2000/svg" viewBox="-50 -50 100 100">
  <rect x="-50" y="-50" width="100" height="100" fill="#24105c"/>
  <path transform="rotate(0)" fill="#ffe98a" d="M5.71 0.00C7.21 1.50 7.93 4.24 7.05 7.05C6.17 9.86 3.65 12.66 0.00 13.95C-3.65 15.25 -8.39 14.96 -12.55 12.55C-16.72 10.14 -20.21 5.60 -21.40 0.00C-22.60 -5.60 -21.42 -12.19 -17.62 -17.62C-13.82 -23.04 -7.41 -27.19 -0.00 -28.30C7.41 -29.40 15.72 -27.40 22.31 -22.31C28.90 -17.22 33.65 -9.08 34.67 -0.00C35.68 9.08 32.90 18.96 26.62 26.62C20.33 34.27 10.59 39.55 0.00 40.47C-10.59 41.38 -21.90 37.86 -30.47 30.47C-39.04 23.08 -44.73 11.88 -45.37 0.00A1 1 0 0 1 -42.63 0.00C-41.05 11.16 -35.10 20.94 -27.04 27.04C-18.98 33.14 -8.95 35.51 0.00 34.20C8.95 32.89 16.73 27.97 21.47 21.47C26.20 14.96 27.87 6.98 26.67 -0.00C25.46 -6.98 21.45 -12.89 16.35 -16.35C11.25 -19.81 5.16 -20.82 -0.00 -19.70C-5.16 -18.58 -9.33 -15.41 -11.61 -11.61C-13.89 -7.81 -14.29 -3.47 -13.26 0.00C-12.24 3.47 -9.84 6.04 -7.25 7.25C-4.66 8.45 -1.93 8.31 0.00 7.38C1.93 6.45 3.06 4.80 3.32 3.32C3.58 1.84 3.01 0.60 2.29 0.00A1 1 0 0 1 5.71 0.00Z"/>
  <path transform="rotate(180)" fill="#ffe98a" d="M5.71 0.00C7.21 1.50 7.93 4.24 7.05 7.05C6.17 9.86 3.65 12.66 0.00 13.95C-3.65 15.25 -8.39 14.96 -12.55 12.55C-16.72 10.14 -20.21 5.60 -21.40 0.00C-22.60 -5.60 -21.42 -12.19 -17.62 -17.62C-13.82 -23.04 -7.41 -27.19 -0.00 -28.30C7.41 -29.40 15.72 -27.40 22.31 -22.31C28.90 -17.22 33.65 -9.08 34.67 -0.00C35.68 9.08 32.90 18.96 26.62 26.62C20.33 34.27 10.59 39.55 0.00 40.47C-10.59 41.38 -21.90 37.86 -30.47 30.47C-39.04 23.08 -44.73 11.88 -45.37 0.00A1 1 0 0 1 -42.63 0.00C-41.05 11.16 -35.10 20.94 -27.04 27.04C-18.98 33.14 -8.95 35.51 0.00 34.20C8.95 32.89 16.73 27.97 21.47 21.47C26.20 14.96 27.87 6.98 26.67 -0.00C25.46 -6.98 21.45 -12.89 16.35 -16.35C11.25 -19.81 5.16 -20.82 -0.00 -19.70C-5.16 -18.58 -9.33 -15.41 -11.61 -11.61C-13.89 -7.81 -14.29 -3.47 -13.26 0.00C-12.24 3.47 -9.84 6.04 -7.25 7.25C-4.66 8.45 -1.93 8.31 0.00 7.38C1.93 6.45 3.06 4.80 3.32 3.32C3.58 1.84 3.01 0.60 2.29 0.00A1 1 0 0 1 5.71 0.00Z"/>
</svg>
